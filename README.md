# Sharing out the substitutes

Allocates replacement groceries across a whole wave of orders. SPEC.md is the brief, and NOTES.md
has the rules.
