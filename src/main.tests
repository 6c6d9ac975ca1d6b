// These tests run the real main, and the real Go module, on a simulated machine. They cover the
// command's input, output and exit codes. The tests in cases/ cover what it plans.
import system { Stdout }
import server/scenarios { CommandResult, run_command }
import ./legacy { Legacy }

const example: [u8] = embed "../examples/yogurt.json"
const example_under_way: [u8] = embed "../examples/yogurt-under-way.json"

const breakfast = `
  {"products": [
    {"sku": "oats", "category": "cereal", "size": 1, "unit": "box", "price": 1, "stock": 9,
     "contains": []},
    {"sku": "milk", "category": "milk", "size": 1, "unit": "l", "price": 1, "stock": 0,
     "contains": []}],
   "orders": [
    {"id": "ann", "lines": [{"sku": "oats", "tie": "porridge"}, {"sku": "milk", "tie": "porridge"}]},
    {"id": "bo", "lines": [{"sku": "oats"}, {"sku": "milk"}, {"sku": "milk", "quantity": 2}]}]}
  `

fn with_tool(scene: fn()) {
  scenarios.run(main, autostart: false, files: [("breakfast.json", breakfast)], scene)
}

// The report.

test "the report lists what isn't picked as ordered, and compares the totals" with scenarios {
  expected = """
    Picking changes (pick everything else as ordered)
    Order  Ordered   Pick                       Old allocation
    ann    1 x oats  1 missing (tie: porridge)  1 x oats
    ann    1 x milk  1 missing (tie: porridge)  1 missing
    bo     3 x milk  3 missing                  3 missing

                      Old  New
    Complete baskets    0    0
    Missing items       4    5

    """

  with_tool(() => {
    expect run_command("breakfast.json") == CommandResult { stdout: expected }
    expect run_command("-", input: breakfast) == CommandResult { stdout: expected }
  })
}

test "a wave with no shortage has no changes" with scenarios {
  expected = """
    No picking changes: pick everything as ordered.

                      Old  New
    Complete baskets    2    2
    Missing items       0    0

    """

  with_tool(() => {
    expect run_command("-", input: breakfast.replace(`"stock": 0`, `"stock": 4`))
      == CommandResult { stdout: expected }
    expect run_command("-", input: `{"products": [], "orders": []}`)
      == CommandResult { stdout: expected.replace("2", "0") }
  })
}

test "a name can't put control characters in the report" with scenarios {
  with_tool(() => {
    result = run_command("-", input: breakfast.replace("ann", `a\u001b[2J`))
    expect result.stdout.contains("a\u{fffd}[2J") and not result.stdout.contains("\x1b")
  })
}

test "the README's example" with scenarios {
  expected = """
    Picking changes (pick everything else as ordered)
    Order  Ordered          Pick                          Old allocation
    ann    1 x greek-500    1 x hazelnut-500              1 x plain-500
    bo     2 x greek-500    1 x plain-500, 2 x greek-250  2 missing
    cy     1 x taco-shells  1 missing (tie: tacos)        1 x taco-shells
    cy     1 x salsa        1 missing (tie: tacos)        1 missing
    di     1 x taco-shells  1 x taco-shells               1 missing

                      Old  New
    Complete baskets    1    3
    Missing items       4    2

    """

  with_tool(() => {
    expect run_command("-", input: example.utf8_lossy()) == CommandResult { stdout: expected }
  })
}

test "the README's second run" with scenarios {
  expected = """
    Put back
    Order  Picked for  Packs             Why
    bo     greek-500   1 x hazelnut-500  excluded

    Picking changes (pick everything else still due as ordered)
    Order  Still due        Pick                    Old allocation
    ann    1 x greek-500    2 x greek-250           1 missing
    bo     1 x greek-500    1 missing               1 missing
    cy     1 x taco-shells  1 missing (tie: tacos)  1 missing
    cy     1 x salsa        1 missing (tie: tacos)  1 missing

                      Old  New
    Complete baskets    1    2
    Missing items       4    3

    """

  with_tool(() => {
    expect run_command("-", input: example_under_way.utf8_lossy())
      == CommandResult { stdout: expected }
  })
}

// Warnings.

test "an exclusion that matches no product gets a warning" with scenarios {
  with_tool(() => {
    input = breakfast.replace(`"id": "bo"`, `"id": "bo", "exclude": ["Cereal", "oat"]`)
    expect run_command("-", input: input) == CommandResult {
      ..run_command("breakfast.json"),
      stderr: "substitutes: warning: no product matches the exclusion oat\n",
    }
  })
}

test "each exclusion that matches no product gets one warning" with scenarios {
  with_tool(() => {
    input = breakfast
      .replace(`"id": "ann"`, `"id": "ann", "exclude": ["x", "milk", "y"]`)
      .replace(`"id": "bo"`, `"id": "bo", "exclude": ["Y", "oats", "z"]`)
    expect run_command("-", input: input).stderr == """
      substitutes: warning: no product matches the exclusion x
      substitutes: warning: no product matches the exclusion y
      substitutes: warning: no product matches the exclusion z

      """
  })
}

// Exit codes.

test "a wave that's invalid or can't be read prints no plan" with scenarios {
  with_tool(() => {
    expect run_command("-", input: breakfast.replace(`"bo"`, `"ann"`))
      == CommandResult { exit_code: 1, stderr: "substitutes: the order \"ann\" is listed twice\n" }
    expect run_command("absent.json") == CommandResult {
      exit_code: 2,
      stderr: "substitutes: \"absent.json\": no such file or folder\n",
    }

    expect run_command("").exit_code == 2
  })
}

test "nothing is printed if the old module's answer breaks a rule" with scenarios {
  with_tool(() => {
    Legacy.allocate.answer_next([])
    expect run_command("breakfast.json") == CommandResult {
      exit_code: 4,
      stderr: "substitutes: the old module's allocation breaks the rules\n",
    }
  })
}

test "a report that can't be written out exits with 3" with scenarios {
  with_tool(() => {
    Stdout.write_unbuffered.answer_next(:failed(:full))
    result = run_command("breakfast.json")
    expect result.exit_code == 3
    expect result.stderr.starts_with("substitutes: the output is incomplete: ")
  })
}
