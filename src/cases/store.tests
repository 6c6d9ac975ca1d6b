// The tests in this folder run the real main, and the real Go module, on small waves. A case lists
// its products with these helpers, and gives its orders and its report in full.
import json { Json }
import server/scenarios { CommandResult, run_command }
import ../main

// A product as the wave's file lists it.
pub data Listing {
  sku: Text,
  category: Text,
  brand: Text,
  variety: Text,
  size: Int,
  unit: Text,
  price: Int,
  stock: Int,
  contains: List<Text>,
}

Listing is Json

// The price is in proportion to the size, so it lowers no rating.
pub fn product(
  sku: Str,
  category: Str,
  size: Int,
  stock: Int,
  unit: Str = "g",
  brand: Str = "",
  variety: Str = "",
  contains: [Text] = [],
) -> Listing {
  Listing { sku, category, brand, variety, size, unit, price: size, stock, contains: copy contains }
}

// Its sku is its variety and its size, as in "greek-500".
pub fn yogurt(variety: Str, size: Int, stock: Int, contains: [Text] = []) -> Listing {
  product("{variety}-{size}", "yogurt", size, stock, variety: variety, contains: contains)
}

// Nothing can stand in for these three.
pub fn oat_milk(stock: Int) -> Listing { product("oat-milk", "milk", 1000, stock, unit: "ml") }
pub fn salsa(stock: Int) -> Listing { product("salsa", "dip", 300, stock) }
pub fn taco_shells(stock: Int) -> Listing { product("taco-shells", "shells", 12, stock, "each") }

// `orders` is what goes between the brackets of the file's list of orders.
pub fn run_wave(products: List<Listing>, orders: Str) -> CommandResult {
  input = "\{\"products\": {json.encode(products)}, \"orders\": [{orders}]}"
  var result = CommandResult {}
  scenarios.run(main.main, autostart: false, () => { result = run_command("-", input: input) })
  result
}

// Expects the run to succeed with no warning, and returns what it printed.
pub fn report_for(products: List<Listing>, orders: Str) -> Text {
  result = run_wave(products, orders)
  expect result.exit_code == 0 and result.stderr == ""
  result.stdout
}
