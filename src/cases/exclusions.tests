// What a shopper's exclusions rule out.
import server/scenarios { CommandResult }
import ./store { product, report_for, run_wave, yogurt }

test "a shopper who excludes nuts isn't given tree nuts" with scenarios {
  products = [
    yogurt("greek", 500, stock: 0),
    yogurt("plain", 500, stock: 1),
    yogurt("almond", 500, stock: 1, contains: ["milk", "tree nuts"]),
    product("granola", "cereal", 400, stock: 5, contains: ["nuts"]),
  ]

  orders = `
    {"id": "ann", "lines": [{"sku": "greek-500"}]},
    {"id": "bo", "exclude": ["nuts"], "lines": [{"sku": "greek-500"}]}
    `

  expect report_for(products, orders) == """
    Picking changes (pick everything else as ordered)
    Order  Ordered        Pick            Old allocation
    ann    1 x greek-500  1 x almond-500  1 x plain-500
    bo     1 x greek-500  1 x plain-500   1 missing

                      Old  New
    Complete baskets    1    2
    Missing items       1    0

    """
}

test "the last word of a long list still rules a substitute out" with scenarios {
  products = [
    product("plain", "bar", 1, stock: 0, contains: ["egg", "fish", "celery", "lupin"]),
    product("nutty", "bar", 1, stock: 9, contains: ["oats", "milk", "soy", "sesame", "NUTS"]),
  ]

  orders = `
    {"id": "ann", "exclude": ["egg", "fish", "celery", "lupin", "Nuts"], "lines": [
      {"sku": "plain"}]},
    {"id": "bo", "exclude": ["egg", "fish", "celery", "lupin"], "lines": [{"sku": "plain"}]}
    `

  expect report_for(products, orders).lines()[2..4]
    == ["ann    1 x plain  1 missing  1 missing", "bo     1 x plain  1 x nutty  1 x nutty"]
}

test "an exclusion's words match in any order, but only within one entry" with scenarios {
  products = [
    product("greek-500", "yogurt", 500, stock: 0),
    product("almond-500", "yogurt", 500, stock: 1, contains: ["TREE-NUTS"]),
    product("cashew-500", "yogurt", 500, stock: 1, contains: ["milk, tree  nuts"]),
    product("pecan-500", "yogurt", 500, stock: 1, contains: ["tree\u{a0}nuts"]),
    product("walnut-500", "yogurt", 500, stock: 1, contains: ["nuts (tree)"]),
    product("tiger-500", "yogurt", 500, stock: 1, contains: ["tiger nuts", "tree sap"]),
  ]

  orders = `
    {"id": "bo", "exclude": ["Tree Nuts"], "lines": [{"sku": "greek-500", "quantity": 2}]}
    `

  expect report_for(products, orders) == """
    Picking changes (pick everything else as ordered)
    Order  Ordered        Pick                      Old allocation
    bo     2 x greek-500  1 x tiger-500, 1 missing  1 x tiger-500, 1 missing

                      Old  New
    Complete baskets    0    0
    Missing items       1    1

    """
}

test "part of a word doesn't match, and gets a warning" with scenarios {
  products = [
    product("hummus", "dip", 200, stock: 0, contains: ["sesame"]),
    product("bean-dip", "dip", 200, stock: 1, contains: ["gluten free"]),
    product("smoky-dip", "dip", 200, stock: 1, contains: ["eggplant"]),
  ]

  orders = `
    {"id": "cy", "exclude": ["egg", "gluten"], "lines": [{"sku": "hummus", "quantity": 2}]}
    `

  report = """
    Picking changes (pick everything else as ordered)
    Order  Ordered     Pick                      Old allocation
    cy     2 x hummus  1 x smoky-dip, 1 missing  1 x smoky-dip, 1 missing

                      Old  New
    Complete baskets    0    0
    Missing items       1    1

    """

  expect run_wave(products, orders) == CommandResult {
    stdout: report,
    stderr: "substitutes: warning: no product matches the exclusion egg\n",
  }
}

test "a brand, or an exclusion with no word in it, matches only as a whole" with scenarios {
  products = [
    product("almond-500", "yogurt", 500, stock: 1, brand: "Moor", contains: ["tree nuts"]),
    product("dale-500", "yogurt", 500, stock: 1, brand: "Dale"),
    product("farm-500", "yogurt", 500, stock: 1, brand: "Dale Farm"),
    product("pecan-500", "yogurt", 500, stock: 1, brand: "Moor", contains: ["tree nuts"]),
  ]

  orders = `
    {"id": "di", "exclude": ["nuts", "dale", "*"], "lines": [{"sku": "almond-500", "quantity": 3}]}
    `

  report = """
    Picking changes (pick everything else as ordered)
    Order  Ordered         Pick                                     Old allocation
    di     3 x almond-500  1 x almond-500, 1 x farm-500, 1 missing  1 x almond-500, 1 x farm-500, 1 missing

                      Old  New
    Complete baskets    0    0
    Missing items       1    1

    """

  expect run_wave(products, orders) == CommandResult {
    stdout: report,
    stderr: "substitutes: warning: no product matches the exclusion \"*\"\n",
  }
}

test "a soft hyphen doesn't hide peanuts" with scenarios {
  products = [
    product("oat", "bars", 50, stock: 0),
    product("crunch", "bars", 50, stock: 2, contains: ["pea\u{ad}nuts"]),
    product("plain", "bars", 50, stock: 1, brand: "own"),
    product("butter", "spreads", 340, stock: 5, contains: ["peanuts"]),
  ]

  orders = `
    {"id": "ann", "exclude": ["peanuts"], "lines": [{"sku": "oat"}]},
    {"id": "bo", "lines": [{"sku": "oat"}]}
    `

  expect report_for(products, orders) == """
    Picking changes (pick everything else as ordered)
    Order  Ordered  Pick        Old allocation
    ann    1 x oat  1 x plain   1 x plain
    bo     1 x oat  1 x crunch  1 x crunch

                      Old  New
    Complete baskets    2    2
    Missing items       0    0

    """
}

test "a character that doesn't show is both ignored and taken to separate words" with scenarios {
  products = [
    product("oat", "bars", 50, stock: 0),
    product("seed", "bars", 50, stock: 0, contains: ["sesame"]),
    product("nutty", "bars", 50, stock: 1, contains: ["tree\u{200b}nuts"]),
  ]

  orders = `
    {"id": "ann", "exclude": ["ses\u200dame", "nuts"], "lines": [
      {"sku": "oat", "picked": [["seed"]]}]}
    `

  expect report_for(products, orders) == """
    Put back
    Order  Picked for  Packs     Why
    ann    oat         1 x seed  excluded

    Picking changes (pick everything else still due as ordered)
    Order  Still due  Pick       Old allocation
    ann    1 x oat    1 missing  1 missing

                      Old  New
    Complete baskets    0    0
    Missing items       1    1

    """
}
