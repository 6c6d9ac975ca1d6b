// Waves that are refused, with no plan.
import server/scenarios { CommandResult }
import ./store { run_wave, yogurt }

test "more picked than ordered makes the wave invalid" with scenarios {
  products = [yogurt("greek", 500, stock: 5)]
  orders = `
    {"id": "ann", "lines": [{"sku": "greek-500", "picked": [["greek-500"]]}]},
    {"id": "gwen", "lines": [{"sku": "greek-500", "picked": [["greek-500"], ["greek-500"]]}]}
    `

  expect run_wave(products, orders) == CommandResult {
    exit_code: 1,
    stderr: "substitutes: the order \"gwen\" has more of \"greek-500\" picked than ordered\n",
  }
}

test "a priority that isn't true or false makes the wave invalid" with scenarios {
  products = [yogurt("greek", 500, stock: 1)]
  orders = `{"id": "ann", "priority": "yes", "lines": [{"sku": "greek-500"}]}`
  result = run_wave(products, orders)
  expect result.exit_code == 1 and result.stdout == "" and result.stderr.contains("priority")
}

test "a misspelled field makes the wave invalid" with scenarios {
  products = [yogurt("greek", 500, stock: 1)]
  orders = `{"id": "ann", "excludes": ["nuts"], "lines": [{"sku": "greek-500"}]}`
  result = run_wave(products, orders)
  expect result.exit_code == 1 and result.stdout == "" and result.stderr.contains("excludes")
}
