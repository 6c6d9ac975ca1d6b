import random
import ../samples { order, yogurt }

// Takes each shelf as (pack size, packs left).
fn offers_from(shelves: [(Int, Int)]) -> List<Offer> {
  List.filled_by(shelves.size, at => Offer { product: at, size: shelves[at].0, penalty: 1 })
}

fn bundle_from(wanted: Int, shelves: [(Int, Int)]) -> Bundle? {
  make_bundle(wanted, offers_from(shelves), shelves.map(shelf => shelf.1))
}

// Returns the bundle as (pack size, packs taken).
fn combine(wanted: Int, shelves: [(Int, Int)]) -> List<(Int, Int)>? {
  bundle = try bundle_from(wanted, shelves)
  bundle.map(pick => (shelves[pick.product].0, Int(pick.count)))
}

test combine {
  500, [(500, 0), (600, 1), (500, 1)]          => [(600, 1)]
  500, [(250, 9), (500, 1)]                    => [(250, 2)]
  500, [(250, 1), (500, 1)]                    => [(500, 1)]
  500, [(300, 1), (100, 9)]                    => [(300, 1), (100, 2)]
  500, [(50, 3), (400, 1)]                     => [(50, 2), (400, 1)]
  500, [(100, 1), (300, 2)]                    => [(300, 2)]
  500, [(300, 1), (199, 1)]                    => none
  600, [(100, 9)]                              => [(100, 6)]
  601, [(100, 9)]                              => none
  1000, [(100, 10), (500, 2)]                  => [(500, 1), (100, 5)]
  1000, [(4, 300), (1000, 1)]                  => [(1000, 1)]
  1000, [(4, 300), (990, 1)]                   => [(990, 1), (4, 3)]
  1000, [(50, 9), (100, 9), (20, 9), (300, 2)] => [(300, 2), (100, 4)]
}

type Amount = Int where 1 <= it <= 20
type Left = Int where 0 <= it <= 8

fn six_are_enough(wanted: Int, shelves: [(Int, Int)]) -> Bool {
  packs = shelves.flat_map(((size, left)) => List.filled(left, size)).sorted()
  packs.last_items(6).sum() >= wanted
}

fn expect_valid_bundle(picks: Bundle, wanted: Int, shelves: [(Int, Int)]) {
  total = picks.sum(pick => shelves[pick.product].0 * pick.count)
  expect total >= wanted and picks.all(pick => total - shelves[pick.product].0 < wanted)
  expect picks.sum(pick => Int(pick.count)) <= 6
  expect Set.of(picks.map(pick => pick.product)).size == picks.size
  expect picks.all(pick => pick.count <= shelves[pick.product].1)
}

test "a bundle is found if six packs are enough, from the earliest offers, with no spare pack" (
  amount: Amount,
  drawn: List<(Amount, Left)>,
) {
  wanted = amount * each(1, 3, 6)
  shelves = drawn.map(((size, left)) => (Int(size), Int(left)))
  found = bundle_from(wanted, shelves)
  expect (found is not none) == six_are_enough(wanted, shelves)
  if found is some(picks) {
    expect_valid_bundle(picks, wanted, shelves)
    expect not picks.any(pick => six_are_enough(wanted, shelves[..pick.product]))
  }
}

test "a drawn bundle is enough, within the stock and six packs, and has no spare pack" (
  amount: Amount,
  drawn: List<(Amount, Left)>,
  seed: Int,
) {
  var rng = random.new(seed)
  wanted = amount * each(1, 3, 6)
  shelves = drawn.map(((size, left)) => (Int(size), Int(left)))
  found = draw_bundle(wanted, offers_from(shelves), shelves.map(shelf => shelf.1), edit rng)
  if found is some(picks) { expect_valid_bundle(picks, wanted, shelves) }
}

test "offers are the stocked products that the shopper accepts, best first" {
  products = [yogurt(500, 1), yogurt(400, 1), yogurt(300, 1), yogurt(200, 0)]
  wave = Wave { products: products + [yogurt(500, 1, contains: ["nuts"])], orders: [] }
  ratings: Ratings = Map.of_pairs([(0, Map.of_pairs([(1, 60), (2, 100), (3, 90), (4, 95)]))])
  offers = offers_for(wave, ratings, order([0], excludes: ["nuts"]), Item { product: 0 })
  expect offers.map(offer => offer.product) == [0, 2, 1]
  expect penalty_of(one_pack(1) + one_pack(2), offers) == 41
}

// Go lists a map's entries in a different order on each run.
test "equal offers come in the same order, however the ratings are listed" {
  wave = Wave {
    products: [yogurt(500, 0), yogurt(250, 1), yogurt(500, 1), yogurt(500, 1)],
    orders: [],
  }

  listed = each([1, 2, 3], [3, 2, 1])
  ratings: Ratings = Map.of_pairs([(0, Map.of(listed, id => (id, 90)))])
  offers = offers_for(wave, ratings, order([0]), Item { product: 0 })
  expect offers.map(offer => offer.product) == [2, 3, 1]
}
