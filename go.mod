module substitutes

go 1.23
