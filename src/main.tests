// These tests run the real main, and the real Go module, on a simulated machine.
import system { Stdout }
import server/scenarios { CommandResult, run_command }
import ./legacy { Legacy }

const example: [u8] = embed "../examples/yogurt.json"
const example_under_way: [u8] = embed "../examples/yogurt-under-way.json"

const breakfast = `
  {"products": [
    {"sku": "oats", "category": "cereal", "size": 1, "unit": "box", "price": 1, "stock": 9,
     "contains": []},
    {"sku": "milk", "category": "milk", "size": 1, "unit": "l", "price": 1, "stock": 0,
     "contains": []}],
   "orders": [
    {"id": "ann", "lines": [{"sku": "oats", "tie": "porridge"}, {"sku": "milk", "tie": "porridge"}]},
    {"id": "bo", "lines": [{"sku": "oats"}, {"sku": "milk"}, {"sku": "milk", "quantity": 2}]}]}
  `

fn with_tool(scene: fn()) {
  scenarios.run(main, autostart: false, files: [("breakfast.json", breakfast)], scene)
}

test "the report lists what isn't picked as ordered, and compares the totals" with scenarios {
  expected = """
    Picking changes (pick everything else as ordered)
    Order  Ordered   Pick                       Old allocation
    ann    1 x oats  1 missing (tie: porridge)  1 x oats
    ann    1 x milk  1 missing (tie: porridge)  1 missing
    bo     3 x milk  3 missing                  3 missing

                      Old  New
    Complete baskets    0    0
    Missing items       4    5

    """

  with_tool(() => {
    expect run_command("breakfast.json") == CommandResult { stdout: expected }
    expect run_command("-", input: breakfast) == CommandResult { stdout: expected }
  })
}

test "a wave with no shortage has no changes" with scenarios {
  expected = """
    No picking changes: pick everything as ordered.

                      Old  New
    Complete baskets    2    2
    Missing items       0    0

    """

  with_tool(() => {
    expect run_command("-", input: breakfast.replace(`"stock": 0`, `"stock": 4`))
      == CommandResult { stdout: expected }
    expect run_command("-", input: `{"products": [], "orders": []}`)
      == CommandResult { stdout: expected.replace("2", "0") }
  })
}

test "a name can't put control characters in the report" with scenarios {
  with_tool(() => {
    result = run_command("-", input: breakfast.replace("ann", `a\u001b[2J`))
    expect result.stdout.contains("a\u{fffd}[2J") and not result.stdout.contains("\x1b")
  })
}

test "a wave that's invalid or can't be read prints no plan" with scenarios {
  with_tool(() => {
    expect run_command("-", input: breakfast.replace(`"bo"`, `"ann"`))
      == CommandResult { exit_code: 1, stderr: "substitutes: the order \"ann\" is listed twice\n" }
    expect run_command("x")
      == CommandResult { exit_code: 2, stderr: "substitutes: \"x\": no such file or folder\n" }
    expect run_command("").exit_code == 2
  })
}

test "an exclusion that matches no product gets a warning" with scenarios {
  with_tool(() => {
    input = breakfast.replace(`"id": "bo"`, `"id": "bo", "exclude": ["Cereal", "oat"]`)
    expect run_command("-", input: input) == CommandResult {
      ..run_command("breakfast.json"),
      stderr: "substitutes: warning: no product matches the exclusion oat\n",
    }
  })
}

test "each exclusion that matches no product gets one warning" with scenarios {
  with_tool(() => {
    input = breakfast
      .replace(`"id": "ann"`, `"id": "ann", "exclude": ["x", "milk", "y"]`)
      .replace(`"id": "bo"`, `"id": "bo", "exclude": ["Y", "oats", "z"]`)
    expect run_command("-", input: input).stderr == """
      substitutes: warning: no product matches the exclusion x
      substitutes: warning: no product matches the exclusion y
      substitutes: warning: no product matches the exclusion z

      """
  })
}

test "the last word of a long list still rules a substitute out" with scenarios {
  input = `
    {"products": [
      {"sku": "plain", "category": "bar", "size": 1, "unit": "each", "price": 1, "stock": 0,
       "contains": ["egg", "fish", "celery", "lupin"]},
      {"sku": "nutty", "category": "bar", "size": 1, "unit": "each", "price": 1, "stock": 9,
       "contains": ["oats", "milk", "soy", "sesame", "NUTS"]}],
     "orders": [
      {"id": "ann", "exclude": ["egg", "fish", "celery", "lupin", "Nuts"], "lines": [{"sku": "plain"}]},
      {"id": "bo", "exclude": ["egg", "fish", "celery", "lupin"], "lines": [{"sku": "plain"}]}]}
    `

  with_tool(() => {
    expect run_command("-", input: input).stdout.lines()[2..4]
      == ["ann    1 x plain  1 missing  1 missing", "bo     1 x plain  1 x nutty  1 x nutty"]
  })
}

test "a shopper who excludes nuts isn't given tree nuts" with scenarios {
  input = `
    {"products": [
      {"sku": "greek-500", "category": "yogurt", "variety": "greek", "size": 500, "unit": "g",
       "price": 500, "stock": 0, "contains": ["milk"]},
      {"sku": "plain-500", "category": "yogurt", "variety": "plain", "size": 500, "unit": "g",
       "price": 500, "stock": 1, "contains": ["milk"]},
      {"sku": "almond-500", "category": "yogurt", "variety": "almond", "size": 500, "unit": "g",
       "price": 500, "stock": 1, "contains": ["milk", "tree nuts"]},
      {"sku": "granola", "category": "cereal", "size": 400, "unit": "g", "price": 400, "stock": 5,
       "contains": ["nuts"]}],
     "orders": [
      {"id": "ann", "lines": [{"sku": "greek-500"}]},
      {"id": "bo", "exclude": ["nuts"], "lines": [{"sku": "greek-500"}]}]}
    `

  expected = """
    Picking changes (pick everything else as ordered)
    Order  Ordered        Pick            Old allocation
    ann    1 x greek-500  1 x almond-500  1 x plain-500
    bo     1 x greek-500  1 x plain-500   1 missing

                      Old  New
    Complete baskets    1    2
    Missing items       1    0

    """

  with_tool(() => {
    expect run_command("-", input: input) == CommandResult { stdout: expected }
  })
}

test "an exclusion's words match in any order, but only within one entry" with scenarios {
  input = `
    {"products": [
      {"sku": "greek-500", "category": "yogurt", "size": 500, "unit": "g", "price": 500,
       "stock": 0, "contains": ["milk"]},
      {"sku": "almond-500", "category": "yogurt", "size": 500, "unit": "g", "price": 500,
       "stock": 1, "contains": ["TREE-NUTS"]},
      {"sku": "cashew-500", "category": "yogurt", "size": 500, "unit": "g", "price": 500,
       "stock": 1, "contains": ["milk, tree  nuts"]},
      {"sku": "pecan-500", "category": "yogurt", "size": 500, "unit": "g", "price": 500,
       "stock": 1, "contains": ["tree\u00a0nuts"]},
      {"sku": "walnut-500", "category": "yogurt", "size": 500, "unit": "g", "price": 500,
       "stock": 1, "contains": ["nuts (tree)"]},
      {"sku": "tiger-500", "category": "yogurt", "size": 500, "unit": "g", "price": 500,
       "stock": 1, "contains": ["tiger nuts", "tree sap"]}],
     "orders": [
      {"id": "bo", "exclude": ["Tree Nuts"], "lines": [{"sku": "greek-500", "quantity": 2}]}]}
    `

  expected = """
    Picking changes (pick everything else as ordered)
    Order  Ordered        Pick                      Old allocation
    bo     2 x greek-500  1 x tiger-500, 1 missing  1 x tiger-500, 1 missing

                      Old  New
    Complete baskets    0    0
    Missing items       1    1

    """

  with_tool(() => {
    expect run_command("-", input: input) == CommandResult { stdout: expected }
  })
}

test "part of a word doesn't match, and gets a warning" with scenarios {
  input = `
    {"products": [
      {"sku": "hummus", "category": "dip", "size": 200, "unit": "g", "price": 200, "stock": 0,
       "contains": ["sesame"]},
      {"sku": "bean-dip", "category": "dip", "size": 200, "unit": "g", "price": 200, "stock": 1,
       "contains": ["gluten free"]},
      {"sku": "smoky-dip", "category": "dip", "size": 200, "unit": "g", "price": 200, "stock": 1,
       "contains": ["eggplant"]}],
     "orders": [
      {"id": "cy", "exclude": ["egg", "gluten"], "lines": [{"sku": "hummus", "quantity": 2}]}]}
    `

  expected = """
    Picking changes (pick everything else as ordered)
    Order  Ordered     Pick                      Old allocation
    cy     2 x hummus  1 x smoky-dip, 1 missing  1 x smoky-dip, 1 missing

                      Old  New
    Complete baskets    0    0
    Missing items       1    1

    """

  with_tool(() => {
    expect run_command("-", input: input) == CommandResult {
      stdout: expected,
      stderr: "substitutes: warning: no product matches the exclusion egg\n",
    }
  })
}

test "a brand, or an exclusion with no word in it, matches only as a whole" with scenarios {
  input = `
    {"products": [
      {"sku": "almond-500", "category": "yogurt", "brand": "Moor", "size": 500, "unit": "g",
       "price": 500, "stock": 1, "contains": ["tree nuts"]},
      {"sku": "dale-500", "category": "yogurt", "brand": "Dale", "size": 500, "unit": "g",
       "price": 500, "stock": 1, "contains": ["milk"]},
      {"sku": "farm-500", "category": "yogurt", "brand": "Dale Farm", "size": 500, "unit": "g",
       "price": 500, "stock": 1, "contains": ["milk"]},
      {"sku": "pecan-500", "category": "yogurt", "brand": "Moor", "size": 500, "unit": "g",
       "price": 500, "stock": 1, "contains": ["tree nuts"]}],
     "orders": [
      {"id": "di", "exclude": ["nuts", "dale", "*"],
       "lines": [{"sku": "almond-500", "quantity": 3}]}]}
    `

  expected = """
    Picking changes (pick everything else as ordered)
    Order  Ordered         Pick                                     Old allocation
    di     3 x almond-500  1 x almond-500, 1 x farm-500, 1 missing  1 x almond-500, 1 x farm-500, 1 missing

                      Old  New
    Complete baskets    0    0
    Missing items       1    1

    """

  with_tool(() => {
    expect run_command("-", input: input) == CommandResult {
      stdout: expected,
      stderr: "substitutes: warning: no product matches the exclusion \"*\"\n",
    }
  })
}

test "a soft hyphen doesn't hide peanuts" with scenarios {
  input = `
    {"products": [
      {"sku": "oat", "category": "bars", "size": 50, "unit": "g", "price": 50, "stock": 0,
       "contains": []},
      {"sku": "crunch", "category": "bars", "size": 50, "unit": "g", "price": 50, "stock": 2,
       "contains": ["pea\u00adnuts"]},
      {"sku": "plain", "category": "bars", "brand": "own", "size": 50, "unit": "g", "price": 50,
       "stock": 1, "contains": []},
      {"sku": "butter", "category": "spreads", "size": 340, "unit": "g", "price": 340, "stock": 5,
       "contains": ["peanuts"]}],
     "orders": [
      {"id": "ann", "exclude": ["peanuts"], "lines": [{"sku": "oat"}]},
      {"id": "bo", "lines": [{"sku": "oat"}]}]}
    `

  expected = """
    Picking changes (pick everything else as ordered)
    Order  Ordered  Pick        Old allocation
    ann    1 x oat  1 x plain   1 x plain
    bo     1 x oat  1 x crunch  1 x crunch

                      Old  New
    Complete baskets    2    2
    Missing items       0    0

    """

  with_tool(() => {
    expect run_command("-", input: input) == CommandResult { stdout: expected }
  })
}

test "a character that doesn't show is both ignored and taken to separate words" with scenarios {
  input = `
    {"products": [
      {"sku": "oat", "category": "bars", "size": 50, "unit": "g", "price": 50, "stock": 0,
       "contains": []},
      {"sku": "seed", "category": "bars", "size": 50, "unit": "g", "price": 50, "stock": 0,
       "contains": ["sesame"]},
      {"sku": "nutty", "category": "bars", "size": 50, "unit": "g", "price": 50, "stock": 1,
       "contains": ["tree\u200bnuts"]}],
     "orders": [
      {"id": "ann", "exclude": ["ses\u200dame", "nuts"], "lines": [
        {"sku": "oat", "picked": [["seed"]]}]}]}
    `

  expected = """
    Put back
    Order  Picked for  Packs     Why
    ann    oat         1 x seed  excluded

    Picking changes (pick everything else still due as ordered)
    Order  Still due  Pick       Old allocation
    ann    1 x oat    1 missing  1 missing

                      Old  New
    Complete baskets    0    0
    Missing items       1    1

    """

  with_tool(() => {
    expect run_command("-", input: input) == CommandResult { stdout: expected }
  })
}

test "a bag of sugar isn't replaced by 250 sachets" with scenarios {
  input = `
    {"products": [
      {"sku": "sugar-1kg", "category": "sugar", "size": 1000, "unit": "g", "price": 1000,
       "stock": 0, "contains": []},
      {"sku": "sachet", "category": "sugar", "size": 4, "unit": "g", "price": 4, "stock": 300,
       "contains": []}],
     "orders": [
      {"id": "ed", "lines": [{"sku": "sugar-1kg"}]}]}
    `

  expected = """
    Picking changes (pick everything else as ordered)
    Order  Ordered        Pick       Old allocation
    ed     1 x sugar-1kg  1 missing  1 missing

                      Old  New
    Complete baskets    0    0
    Missing items       1    1

    """

  with_tool(() => {
    expect run_command("-", input: input) == CommandResult { stdout: expected }
  })
}

test "each item of a line may have six packs, and no more" with scenarios {
  input = `
    {"products": [
      {"sku": "cola-6", "category": "cola", "size": 1980, "unit": "ml", "price": 1980, "stock": 0,
       "contains": []},
      {"sku": "cola-7", "category": "cola", "size": 2310, "unit": "ml", "price": 2310, "stock": 0,
       "contains": []},
      {"sku": "can", "category": "cola", "size": 330, "unit": "ml", "price": 330, "stock": 30,
       "contains": []}],
     "orders": [
      {"id": "fay", "lines": [{"sku": "cola-6", "quantity": 2}]},
      {"id": "gus", "lines": [{"sku": "cola-7"}]}]}
    `

  expected = """
    Picking changes (pick everything else as ordered)
    Order  Ordered     Pick       Old allocation
    fay    2 x cola-6  12 x can   2 missing
    gus    1 x cola-7  1 missing  1 missing

                      Old  New
    Complete baskets    0    1
    Missing items       3    1

    """

  with_tool(() => {
    expect run_command("-", input: input) == CommandResult { stdout: expected }
  })
}

test "a mix of sizes is used where the best-rated packs would be too many" with scenarios {
  input = `
    {"products": [
      {"sku": "greek-1kg", "category": "yogurt", "variety": "greek", "size": 1000, "unit": "g",
       "price": 1000, "stock": 0, "contains": []},
      {"sku": "greek-100", "category": "yogurt", "variety": "greek", "size": 100, "unit": "g",
       "price": 100, "stock": 10, "contains": []},
      {"sku": "plain-500", "category": "yogurt", "variety": "plain", "size": 500, "unit": "g",
       "price": 500, "stock": 1, "contains": []}],
     "orders": [
      {"id": "hal", "lines": [{"sku": "greek-1kg"}]}]}
    `

  expected = """
    Picking changes (pick everything else as ordered)
    Order  Ordered        Pick                          Old allocation
    hal    1 x greek-1kg  5 x greek-100, 1 x plain-500  1 missing

                      Old  New
    Complete baskets    0    1
    Missing items       1    0

    """

  with_tool(() => {
    expect run_command("-", input: input) == CommandResult { stdout: expected }
  })
}

test "an item that would take too many packs leaves its tied set out" with scenarios {
  input = `
    {"products": [
      {"sku": "sugar-1kg", "category": "sugar", "size": 1000, "unit": "g", "price": 1000,
       "stock": 0, "contains": []},
      {"sku": "sachet", "category": "sugar", "size": 4, "unit": "g", "price": 4, "stock": 300,
       "contains": []},
      {"sku": "pectin", "category": "pectin", "size": 8, "unit": "g", "price": 8, "stock": 1,
       "contains": []}],
     "orders": [
      {"id": "ivy",
       "lines": [{"sku": "sugar-1kg", "tie": "jam"}, {"sku": "pectin", "tie": "jam"}]}]}
    `

  expected = """
    Picking changes (pick everything else as ordered)
    Order  Ordered        Pick                  Old allocation
    ivy    1 x sugar-1kg  1 missing (tie: jam)  1 missing
    ivy    1 x pectin     1 missing (tie: jam)  1 x pectin

                      Old  New
    Complete baskets    0    0
    Missing items       1    2

    """

  with_tool(() => {
    expect run_command("-", input: input) == CommandResult { stdout: expected }
  })
}

test "a picked substitute isn't taken for a later shopper" with scenarios {
  input = `
    {"products": [
      {"sku": "greek-500", "category": "yogurt", "brand": "Dale", "variety": "greek", "size": 500,
       "unit": "g", "price": 500, "stock": 0, "contains": ["milk"]},
      {"sku": "plain-500", "category": "yogurt", "brand": "Dale", "variety": "plain", "size": 500,
       "unit": "g", "price": 500, "stock": 0, "contains": ["milk"]},
      {"sku": "hazelnut-500", "category": "yogurt", "brand": "Dale", "variety": "hazelnut",
       "size": 500, "unit": "g", "price": 500, "stock": 1, "contains": ["milk", "nuts"]},
      {"sku": "greek-250", "category": "yogurt", "brand": "Dale", "variety": "greek", "size": 250,
       "unit": "g", "price": 250, "stock": 2, "contains": ["milk"]}],
     "orders": [
      {"id": "ann", "lines": [{"sku": "greek-500", "picked": [["plain-500"]]}]},
      {"id": "bo", "exclude": ["nuts"], "lines": [{"sku": "greek-500", "quantity": 2}]}]}
    `

  expected = """
    Picking changes (pick everything else still due as ordered)
    Order  Still due      Pick                      Old allocation
    bo     2 x greek-500  2 x greek-250, 1 missing  2 missing

                      Old  New
    Complete baskets    1    1
    Missing items       2    1

    """

  with_tool(() => {
    expect run_command("-", input: input) == CommandResult { stdout: expected }
  })
}

test "what stays in its tote needs no row" with scenarios {
  input = `
    {"products": [
      {"sku": "greek-500", "category": "yogurt", "brand": "Dale", "variety": "greek", "size": 500,
       "unit": "g", "price": 500, "stock": 3, "contains": ["milk"]},
      {"sku": "plain-500", "category": "yogurt", "brand": "Dale", "variety": "plain", "size": 500,
       "unit": "g", "price": 500, "stock": 0, "contains": ["milk"]},
      {"sku": "greek-250", "category": "yogurt", "brand": "Dale", "variety": "greek", "size": 250,
       "unit": "g", "price": 250, "stock": 0, "contains": ["milk"]}],
     "orders": [
      {"id": "ann", "lines": [
        {"sku": "greek-500", "quantity": 3, "picked": [["greek-250", "greek-250"], ["plain-500"]]}]},
      {"id": "bo", "lines": [{"sku": "greek-500", "picked": []}]},
      {"id": "cy", "lines": [
        {"sku": "greek-500", "quantity": 2, "picked": [["greek-500"], ["greek-500"]]}]}]}
    `

  expected = """
    No picking changes: pick everything still due as ordered.

                      Old  New
    Complete baskets    3    3
    Missing items       0    0

    """

  with_tool(() => {
    expect run_command("-", input: input) == CommandResult { stdout: expected }
  })
}

test "more picked than ordered makes the wave invalid" with scenarios {
  input = `
    {"products": [
      {"sku": "greek-500", "category": "yogurt", "brand": "Dale", "variety": "greek", "size": 500,
       "unit": "g", "price": 500, "stock": 5, "contains": ["milk"]}],
     "orders": [
      {"id": "ann", "lines": [{"sku": "greek-500", "picked": [["greek-500"]]}]},
      {"id": "gwen", "lines": [{"sku": "greek-500", "picked": [["greek-500"], ["greek-500"]]}]}]}
    `

  with_tool(() => {
    expect run_command("-", input: input) == CommandResult {
      exit_code: 1,
      stderr: "substitutes: the order \"gwen\" has more of \"greek-500\" picked than ordered\n",
    }
  })
}

test "an excluded substitute is put back, and nobody gets it in this run" with scenarios {
  input = `
    {"products": [
      {"sku": "greek-500", "category": "yogurt", "brand": "Dale", "variety": "greek", "size": 500,
       "unit": "g", "price": 500, "stock": 1, "contains": ["milk"]},
      {"sku": "almond-500", "category": "yogurt", "brand": "Dale", "variety": "almond",
       "size": 500, "unit": "g", "price": 500, "stock": 0, "contains": ["milk", "tree nuts"]}],
     "orders": [
      {"id": "bo", "exclude": ["nuts"], "lines": [
        {"sku": "greek-500", "picked": [["almond-500"]]}]},
      {"id": "di", "lines": [{"sku": "almond-500", "substitutes": false}]},
      {"id": "ed", "exclude": ["nuts"], "lines": [
        {"sku": "almond-500", "picked": [["almond-500"]]}]}]}
    `

  expected = """
    Put back
    Order  Picked for  Packs           Why
    bo     greek-500   1 x almond-500  excluded

    Picking changes (pick everything else still due as ordered)
    Order  Still due       Pick           Old allocation
    bo     1 x greek-500   1 x greek-500  1 x greek-500
    di     1 x almond-500  1 missing      1 missing

                      Old  New
    Complete baskets    2    2
    Missing items       1    1

    """

  with_tool(() => {
    expect run_command("-", input: input) == CommandResult { stdout: expected }
  })
}

test "each wrong item is listed with the first reason that applies" with scenarios {
  input = `
    {"products": [
      {"sku": "greek-500", "category": "yogurt", "brand": "Dale", "variety": "greek", "size": 500,
       "unit": "g", "price": 500, "stock": 7, "contains": ["milk"]},
      {"sku": "plain-500", "category": "yogurt", "brand": "Dale", "variety": "plain", "size": 500,
       "unit": "g", "price": 500, "stock": 0, "contains": ["milk"]},
      {"sku": "greek-250", "category": "yogurt", "brand": "Dale", "variety": "greek", "size": 250,
       "unit": "g", "price": 250, "stock": 0, "contains": ["milk"]},
      {"sku": "greek-75", "category": "yogurt", "brand": "Dale", "variety": "greek", "size": 75,
       "unit": "g", "price": 75, "stock": 0, "contains": ["milk"]},
      {"sku": "almond-125", "category": "yogurt", "brand": "Dale", "variety": "almond",
       "size": 125, "unit": "g", "price": 125, "stock": 0, "contains": ["milk", "nuts"]},
      {"sku": "salsa", "category": "dip", "size": 300, "unit": "g", "price": 300, "stock": 0,
       "contains": []}],
     "orders": [
      {"id": "ann", "lines": [
        {"sku": "greek-500", "substitutes": false, "picked": [["plain-500"]]}]},
      {"id": "bo", "lines": [
        {"sku": "greek-500", "quantity": 4, "picked": [["greek-250"], ["greek-500"],
         ["greek-500", "greek-500"],
         ["greek-75", "greek-75", "greek-75", "greek-75", "greek-75", "greek-75", "greek-75"]]}]},
      {"id": "cy", "exclude": ["nuts"], "lines": [
        {"sku": "greek-500", "quantity": 2, "picked": [["salsa"], ["salsa", "almond-125"]]}]},
      {"id": "di", "lines": [
        {"sku": "greek-500",
         "picked": [["greek-75", "greek-250", "greek-75", "greek-75", "greek-75"]]}]}]}
    `

  expected = """
    Put back
    Order  Picked for  Packs                      Why
    ann    greek-500   1 x plain-500              not accepted
    bo     greek-500   1 x greek-250              too little
    bo     greek-500   2 x greek-500              too many packs
    bo     greek-500   7 x greek-75               too many packs
    cy     greek-500   1 x salsa                  not accepted
    cy     greek-500   1 x almond-125, 1 x salsa  excluded

    Picking changes (pick everything else still due as ordered)
    Order  Still due      Pick           Old allocation
    ann    1 x greek-500  1 x greek-500  1 x greek-500
    bo     3 x greek-500  3 x greek-500  3 x greek-500
    cy     2 x greek-500  2 x greek-500  2 x greek-500

                      Old  New
    Complete baskets    4    4
    Missing items       0    0

    """

  with_tool(() => {
    expect run_command("-", input: input) == CommandResult { stdout: expected }
  })
}

test "a tied set that can't be finished is put back" with scenarios {
  input = `
    {"products": [
      {"sku": "taco-shells", "category": "shells", "size": 12, "unit": "each", "price": 200,
       "stock": 0, "contains": []},
      {"sku": "salsa", "category": "dip", "size": 300, "unit": "g", "price": 300, "stock": 0,
       "contains": []},
      {"sku": "greek-500", "category": "yogurt", "brand": "Dale", "variety": "greek", "size": 500,
       "unit": "g", "price": 500, "stock": 0, "contains": ["milk"]}],
     "orders": [
      {"id": "cy", "lines": [
        {"sku": "taco-shells", "quantity": 2, "tie": "tacos", "picked": [["taco-shells"],
         ["taco-shells"]]},
        {"sku": "salsa", "tie": "tacos"},
        {"sku": "greek-500", "picked": [["greek-500"]]}]},
      {"id": "di", "lines": [{"sku": "taco-shells"}]}]}
    `

  expected = """
    Put back
    Order  Picked for   Packs            Why
    cy     taco-shells  1 x taco-shells  tie: tacos
    cy     taco-shells  1 x taco-shells  tie: tacos

    Picking changes (pick everything else still due as ordered)
    Order  Still due        Pick                    Old allocation
    cy     2 x taco-shells  2 missing (tie: tacos)  2 x taco-shells
    cy     1 x salsa        1 missing (tie: tacos)  1 missing
    di     1 x taco-shells  1 missing               1 missing

                      Old  New
    Complete baskets    0    0
    Missing items       2    4

    """

  with_tool(() => {
    expect run_command("-", input: input) == CommandResult { stdout: expected }
  })
}

test "a partly picked set is put back to complete another basket" with scenarios {
  input = `
    {"products": [
      {"sku": "taco-shells", "category": "shells", "size": 12, "unit": "each", "price": 200,
       "stock": 0, "contains": []},
      {"sku": "salsa", "category": "dip", "size": 300, "unit": "g", "price": 300, "stock": 1,
       "contains": []},
      {"sku": "greek-500", "category": "yogurt", "brand": "Dale", "variety": "greek", "size": 500,
       "unit": "g", "price": 500, "stock": 0, "contains": ["milk"]}],
     "orders": [
      {"id": "cy", "lines": [
        {"sku": "taco-shells", "tie": "tacos", "picked": [["taco-shells"]]},
        {"sku": "salsa", "tie": "tacos"},
        {"sku": "greek-500"}]},
      {"id": "di", "lines": [{"sku": "greek-500", "picked": [["greek-500"]]}, {"sku": "salsa"}]}]}
    `

  expected = """
    Put back
    Order  Picked for   Packs            Why
    cy     taco-shells  1 x taco-shells  tie: tacos

    Picking changes (pick everything else still due as ordered)
    Order  Still due        Pick                    Old allocation
    cy     1 x taco-shells  1 missing (tie: tacos)  1 x taco-shells
    cy     1 x salsa        1 missing (tie: tacos)  1 x salsa
    cy     1 x greek-500    1 missing               1 missing
    di     1 x salsa        1 x salsa               1 missing

                      Old  New
    Complete baskets    0    1
    Missing items       2    3

    """

  with_tool(() => {
    expect run_command("-", input: input) == CommandResult { stdout: expected }
  })
}

test "the last pack goes to the set that's partly picked" with scenarios {
  input = `
    {"products": [
      {"sku": "taco-shells", "category": "shells", "size": 12, "unit": "each", "price": 200,
       "stock": 1, "contains": []},
      {"sku": "salsa", "category": "dip", "size": 300, "unit": "g", "price": 300, "stock": 1,
       "contains": []}],
     "orders": [
      {"id": "ann", "lines": [
        {"sku": "taco-shells", "tie": "tacos"},
        {"sku": "salsa", "tie": "tacos"}]},
      {"id": "cy", "lines": [
        {"sku": "taco-shells", "tie": "tacos", "picked": [["taco-shells"]]},
        {"sku": "salsa", "tie": "tacos"}]}]}
    `

  expected = """
    Picking changes (pick everything else still due as ordered)
    Order  Still due        Pick                    Old allocation
    ann    1 x taco-shells  1 missing (tie: tacos)  1 x taco-shells
    ann    1 x salsa        1 missing (tie: tacos)  1 x salsa
    cy     1 x salsa        1 x salsa               1 missing

                      Old  New
    Complete baskets    1    1
    Missing items       1    2

    No longer complete: ann

    """

  with_tool(() => {
    expect run_command("-", input: input) == CommandResult { stdout: expected }
  })
}

test "an order whose priority is false gives way like any other" with scenarios {
  input = `
    {"products": [
      {"sku": "greek-500", "category": "yogurt", "variety": "greek", "size": 500, "unit": "g",
       "price": 500, "stock": 1, "contains": []},
      {"sku": "oat-milk", "category": "milk", "size": 1000, "unit": "ml", "price": 1000,
       "stock": 1, "contains": []}],
     "orders": [
      {"id": "ann", "priority": false, "lines": [{"sku": "greek-500"}, {"sku": "oat-milk"}]},
      {"id": "bo", "lines": [{"sku": "greek-500"}]},
      {"id": "cy", "lines": [{"sku": "oat-milk"}]}]}
    `

  expected = """
    Picking changes (pick everything else as ordered)
    Order  Ordered        Pick           Old allocation
    ann    1 x greek-500  1 missing      1 x greek-500
    ann    1 x oat-milk   1 missing      1 x oat-milk
    bo     1 x greek-500  1 x greek-500  1 missing
    cy     1 x oat-milk   1 x oat-milk   1 missing

                      Old  New
    Complete baskets    1    2
    Missing items       2    2

    No longer complete: ann

    """

  with_tool(() => {
    expect run_command("-", input: input) == CommandResult { stdout: expected }
  })
}

test "a priority that isn't true or false makes the wave invalid" with scenarios {
  input = `
    {"products": [
      {"sku": "greek-500", "category": "yogurt", "variety": "greek", "size": 500, "unit": "g",
       "price": 500, "stock": 1, "contains": []}],
     "orders": [
      {"id": "ann", "priority": "yes", "lines": [{"sku": "greek-500"}]}]}
    `

  with_tool(() => {
    result = run_command("-", input: input)
    expect result.exit_code == 1 and result.stdout == "" and result.stderr.contains("priority")
  })
}

test "priority orders that aren't complete are named in the wave's order" with scenarios {
  input = `
    {"products": [
      {"sku": "greek-500", "category": "yogurt", "variety": "greek", "size": 500, "unit": "g",
       "price": 500, "stock": 1, "contains": []},
      {"sku": "salsa", "category": "salsa", "size": 300, "unit": "g", "price": 300, "stock": 0,
       "contains": []}],
     "orders": [
      {"id": "cy", "priority": true, "lines": [{"sku": "greek-500"}, {"sku": "salsa"}]},
      {"id": "bo", "priority": true, "lines": [{"sku": "greek-500"}]},
      {"id": "ann", "priority": true, "lines": [{"sku": "salsa"}]}]}
    `

  expected = """
    Picking changes (pick everything else as ordered)
    Order  Ordered        Pick           Old allocation
    cy     1 x greek-500  1 missing      1 x greek-500
    cy     1 x salsa      1 missing      1 missing
    bo     1 x greek-500  1 x greek-500  1 missing
    ann    1 x salsa      1 missing      1 missing

                      Old  New
    Complete baskets    0    1
    Missing items       3    3

    Priority orders not complete: cy, ann

    """

  with_tool(() => {
    expect run_command("-", input: input) == CommandResult { stdout: expected }
  })
}

test "a priority order gets the last tub, though it came later" with scenarios {
  input = `
    {"products": [
      {"sku": "greek-500", "category": "yogurt", "variety": "greek", "size": 500, "unit": "g",
       "price": 500, "stock": 1, "contains": []}],
     "orders": [
      {"id": "ann", "lines": [{"sku": "greek-500"}]},
      {"id": "bo", "priority": true, "lines": [{"sku": "greek-500"}]}]}
    `

  expected = """
    Picking changes (pick everything else as ordered)
    Order  Ordered        Pick           Old allocation
    ann    1 x greek-500  1 missing      1 x greek-500
    bo     1 x greek-500  1 x greek-500  1 missing

                      Old  New
    Complete baskets    1    1
    Missing items       1    1

    No longer complete: ann

    """

  with_tool(() => {
    expect run_command("-", input: input) == CommandResult { stdout: expected }
  })
}

test "one priority basket doesn't give way to two others" with scenarios {
  input = `
    {"products": [
      {"sku": "greek-500", "category": "yogurt", "variety": "greek", "size": 500, "unit": "g",
       "price": 500, "stock": 1, "contains": []},
      {"sku": "oat-milk", "category": "milk", "size": 1000, "unit": "ml", "price": 1000,
       "stock": 1, "contains": []}],
     "orders": [
      {"id": "ann", "priority": true, "lines": [{"sku": "greek-500"}, {"sku": "oat-milk"}]},
      {"id": "bo", "lines": [{"sku": "greek-500"}]},
      {"id": "cy", "lines": [{"sku": "oat-milk"}]}]}
    `

  expected = """
    Picking changes (pick everything else as ordered)
    Order  Ordered        Pick       Old allocation
    bo     1 x greek-500  1 missing  1 missing
    cy     1 x oat-milk   1 missing  1 missing

                      Old  New
    Complete baskets    1    1
    Missing items       2    2

    """

  with_tool(() => {
    expect run_command("-", input: input) == CommandResult { stdout: expected }
  })
}

test "a priority order that can't be completed still keeps what it can have" with scenarios {
  input = `
    {"products": [
      {"sku": "greek-500", "category": "yogurt", "variety": "greek", "size": 500, "unit": "g",
       "price": 500, "stock": 1, "contains": []},
      {"sku": "salsa", "category": "salsa", "size": 300, "unit": "g", "price": 300, "stock": 0,
       "contains": []}],
     "orders": [
      {"id": "ann", "priority": true, "lines": [{"sku": "greek-500"}, {"sku": "salsa"}]},
      {"id": "bo", "lines": [{"sku": "greek-500"}]}]}
    `

  expected = """
    Picking changes (pick everything else as ordered)
    Order  Ordered        Pick       Old allocation
    ann    1 x salsa      1 missing  1 missing
    bo     1 x greek-500  1 missing  1 missing

                      Old  New
    Complete baskets    0    0
    Missing items       2    2

    Priority orders not complete: ann

    """

  with_tool(() => {
    expect run_command("-", input: input) == CommandResult { stdout: expected }
  })
}

test "a priority shopper may get a substitute like anyone else" with scenarios {
  input = `
    {"products": [
      {"sku": "greek-500", "category": "yogurt", "variety": "greek", "size": 500, "unit": "g",
       "price": 500, "stock": 1, "contains": []},
      {"sku": "plain-500", "category": "yogurt", "variety": "plain", "size": 500, "unit": "g",
       "price": 500, "stock": 1, "contains": []}],
     "orders": [
      {"id": "ann", "priority": true, "lines": [{"sku": "greek-500"}]},
      {"id": "bo", "lines": [{"sku": "greek-500", "substitutes": false}]}]}
    `

  expected = """
    Picking changes (pick everything else as ordered)
    Order  Ordered        Pick           Old allocation
    ann    1 x greek-500  1 x plain-500  1 x greek-500
    bo     1 x greek-500  1 x greek-500  1 missing

                      Old  New
    Complete baskets    1    2
    Missing items       1    0

    """

  with_tool(() => {
    expect run_command("-", input: input) == CommandResult { stdout: expected }
  })
}

test "a partly picked set is put back for a priority order" with scenarios {
  input = `
    {"products": [
      {"sku": "taco-shells", "category": "shells", "size": 150, "unit": "g", "price": 150,
       "stock": 0, "contains": []},
      {"sku": "salsa", "category": "salsa", "size": 300, "unit": "g", "price": 300, "stock": 1,
       "contains": []},
      {"sku": "oat-milk", "category": "milk", "size": 1000, "unit": "ml", "price": 1000,
       "stock": 0, "contains": []}],
     "orders": [
      {"id": "cy", "lines": [
        {"sku": "taco-shells", "tie": "tacos", "picked": [["taco-shells"]]},
        {"sku": "salsa", "tie": "tacos"}]},
      {"id": "di", "priority": true, "lines": [{"sku": "salsa"}]},
      {"id": "ed", "priority": true, "lines": [{"sku": "oat-milk"}]}]}
    `

  expected = """
    Put back
    Order  Picked for   Packs            Why
    cy     taco-shells  1 x taco-shells  tie: tacos

    Picking changes (pick everything else still due as ordered)
    Order  Still due        Pick                    Old allocation
    cy     1 x taco-shells  1 missing (tie: tacos)  1 x taco-shells
    cy     1 x salsa        1 missing (tie: tacos)  1 x salsa
    di     1 x salsa        1 x salsa               1 missing
    ed     1 x oat-milk     1 missing               1 missing

                      Old  New
    Complete baskets    1    1
    Missing items       2    3

    No longer complete: cy

    Priority orders not complete: ed

    """

  with_tool(() => {
    expect run_command("-", input: input) == CommandResult { stdout: expected }
  })
}

test "a large tied set is supplied, though one line's best substitute is the other's product"
    with scenarios {
  input = `
    {"products": [
      {"sku": "white", "category": "rolls", "size": 1, "unit": "each", "price": 30, "stock": 0,
       "contains": []},
      {"sku": "soft", "category": "rolls", "size": 1, "unit": "each", "price": 30, "stock": 24,
       "contains": []},
      {"sku": "seeded", "category": "rolls", "variety": "seeded", "size": 1, "unit": "each",
       "price": 30, "stock": 24, "contains": []}],
     "orders": [
      {"id": "home", "lines": [
        {"sku": "white", "quantity": 24, "tie": "lunch"},
        {"sku": "soft", "quantity": 24, "tie": "lunch", "substitutes": false}]}]}
    `

  expected = """
    Picking changes (pick everything else as ordered)
    Order  Ordered     Pick         Old allocation
    home   24 x white  24 x seeded  24 x soft
    home   24 x soft   24 x soft    24 missing

                      Old  New
    Complete baskets    0    1
    Missing items      24    0

    """

  with_tool(() => {
    expect run_command("-", input: input) == CommandResult { stdout: expected }
  })
}

test "two items that each need a large and a small pack are both supplied" with scenarios {
  input = `
    {"products": [
      {"sku": "kilo", "category": "rice", "size": 1000, "unit": "g", "price": 1000, "stock": 0,
       "contains": []},
      {"sku": "large", "category": "rice", "size": 750, "unit": "g", "price": 750, "stock": 2,
       "contains": []},
      {"sku": "small", "category": "rice", "size": 250, "unit": "g", "price": 250, "stock": 2,
       "contains": []}],
     "orders": [
      {"id": "ann", "lines": [{"sku": "kilo", "quantity": 2}]}]}
    `

  expected = """
    Picking changes (pick everything else as ordered)
    Order  Ordered   Pick                  Old allocation
    ann    2 x kilo  2 x large, 2 x small  2 missing

                      Old  New
    Complete baskets    0    1
    Missing items       2    0

    """

  with_tool(() => {
    expect run_command("-", input: input) == CommandResult { stdout: expected }
  })
}

test "small items leave the larger packs to the item that needs them" with scenarios {
  input = `
    {"products": [
      {"sku": "kilo", "category": "rice", "size": 1000, "unit": "g", "price": 1000, "stock": 0,
       "contains": []},
      {"sku": "quarter", "category": "rice", "size": 250, "unit": "g", "price": 250, "stock": 0,
       "contains": []},
      {"sku": "half", "category": "rice", "size": 500, "unit": "g", "price": 500, "stock": 2,
       "contains": []},
      {"sku": "own", "category": "rice", "brand": "own", "size": 250, "unit": "g", "price": 250,
       "stock": 2, "contains": []}],
     "orders": [
      {"id": "ann", "lines": [{"sku": "quarter", "quantity": 2}, {"sku": "kilo"}]}]}
    `

  expected = """
    Picking changes (pick everything else as ordered)
    Order  Ordered      Pick      Old allocation
    ann    2 x quarter  2 x own   2 x half
    ann    1 x kilo     2 x half  1 missing

                      Old  New
    Complete baskets    0    1
    Missing items       1    0

    """

  with_tool(() => {
    expect run_command("-", input: input) == CommandResult { stdout: expected }
  })
}

test "a priority order's tied set takes the rolls from its own smaller line" with scenarios {
  input = `
    {"products": [
      {"sku": "white", "category": "rolls", "size": 1, "unit": "each", "price": 30, "stock": 48,
       "contains": []}],
     "orders": [
      {"id": "home", "priority": true, "lines": [
        {"sku": "white", "quantity": 12},
        {"sku": "white", "quantity": 48, "tie": "lunch"}]}]}
    `

  expected = """
    Picking changes (pick everything else as ordered)
    Order  Ordered     Pick                    Old allocation
    home   60 x white  48 x white, 12 missing  48 x white, 12 missing

                      Old  New
    Complete baskets    0    0
    Missing items      12   12

    Priority orders not complete: home

    """

  with_tool(() => {
    expect run_command("-", input: input) == CommandResult { stdout: expected }
  })
}

test "a priority order's tied set takes the rolls from a smaller priority order" with scenarios {
  input = `
    {"products": [
      {"sku": "white", "category": "rolls", "size": 1, "unit": "each", "price": 30, "stock": 48,
       "contains": []}],
     "orders": [
      {"id": "ann", "priority": true, "lines": [{"sku": "white", "quantity": 12}]},
      {"id": "home", "priority": true, "lines": [
        {"sku": "white", "quantity": 48, "tie": "lunch"}]}]}
    `

  expected = """
    Picking changes (pick everything else as ordered)
    Order  Ordered     Pick        Old allocation
    ann    12 x white  12 missing  12 x white
    home   48 x white  48 x white  36 x white, 12 missing

                      Old  New
    Complete baskets    1    1
    Missing items      12   12

    No longer complete: ann

    Priority orders not complete: ann

    """

  with_tool(() => {
    expect run_command("-", input: input) == CommandResult { stdout: expected }
  })
}

test "the README's example" with scenarios {
  expected = """
    Picking changes (pick everything else as ordered)
    Order  Ordered          Pick                          Old allocation
    ann    1 x greek-500    1 x hazelnut-500              1 x plain-500
    bo     2 x greek-500    1 x plain-500, 2 x greek-250  2 missing
    cy     1 x taco-shells  1 missing (tie: tacos)        1 x taco-shells
    cy     1 x salsa        1 missing (tie: tacos)        1 missing
    di     1 x taco-shells  1 x taco-shells               1 missing

                      Old  New
    Complete baskets    1    3
    Missing items       4    2

    """

  with_tool(() => {
    expect run_command("-", input: example.utf8_lossy()) == CommandResult { stdout: expected }
  })
}

test "the README's second run" with scenarios {
  expected = """
    Put back
    Order  Picked for  Packs             Why
    bo     greek-500   1 x hazelnut-500  excluded

    Picking changes (pick everything else still due as ordered)
    Order  Still due        Pick                    Old allocation
    ann    1 x greek-500    2 x greek-250           1 missing
    bo     1 x greek-500    1 missing               1 missing
    cy     1 x taco-shells  1 missing (tie: tacos)  1 missing
    cy     1 x salsa        1 missing (tie: tacos)  1 missing

                      Old  New
    Complete baskets    1    2
    Missing items       4    3

    """

  with_tool(() => {
    expect run_command("-", input: example_under_way.utf8_lossy())
      == CommandResult { stdout: expected }
  })
}

test "a shopper who loses a complete basket is named" with scenarios {
  input = `
    {"products": [
      {"sku": "egg", "category": "egg", "size": 1, "unit": "each", "price": 1, "stock": 2,
       "contains": []}],
     "orders": [
      {"id": "ann", "lines": [{"sku": "egg", "quantity": 2}]},
      {"id": "bo", "lines": [{"sku": "egg"}]},
      {"id": "cy", "lines": [{"sku": "egg"}]}]}
    `

  expected = """
    Picking changes (pick everything else as ordered)
    Order  Ordered  Pick       Old allocation
    ann    2 x egg  2 missing  2 x egg
    bo     1 x egg  1 x egg    1 missing
    cy     1 x egg  1 x egg    1 missing

                      Old  New
    Complete baskets    1    2
    Missing items       2    2

    No longer complete: ann

    """

  with_tool(() => {
    expect run_command("-", input: input) == CommandResult { stdout: expected }
  })
}

test "nothing is printed if the old module's answer is unsound" with scenarios {
  with_tool(() => {
    Legacy.allocate.answer_next([])
    expect run_command("breakfast.json") == CommandResult {
      exit_code: 4,
      stderr: "substitutes: the old module's allocation breaks the rules\n",
    }
  })
}

test "a report that can't be written out exits with 3" with scenarios {
  with_tool(() => {
    Stdout.write_unbuffered.answer_next(:failed(:full))
    result = run_command("breakfast.json")
    expect result.exit_code == 3
    expect result.stderr.starts_with("substitutes: the output is incomplete: ")
  })
}
