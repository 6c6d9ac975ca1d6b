import ../samples { order, yogurt }

// Takes each shelf as (pack size, packs left), and returns the bundle as (pack size, packs taken).
fn combine(wanted: Int, shelves: [(Int, Int)]) -> List<(Int, Int)>? {
  offers =
    List.filled_by(shelves.size, at => Offer { product: at, size: shelves[at].0, penalty: 1 })
  bundle = try make_bundle(wanted, offers, shelves.map(shelf => shelf.1))
  bundle.map(pick => (shelves[pick.product].0, Int(pick.count)))
}

test combine {
  500, [(500, 0), (600, 1), (500, 1)] => [(600, 1)]
  500, [(250, 9), (500, 1)]           => [(250, 2)]
  500, [(250, 1), (500, 1)]           => [(500, 1)]
  500, [(300, 1), (100, 9)]           => [(300, 1), (100, 2)]
  500, [(50, 3), (400, 1)]            => [(50, 2), (400, 1)]
  500, [(100, 1), (300, 2)]           => [(300, 2)]
  500, [(300, 1), (199, 1)]           => none
}

type Amount = Int where 1 <= it <= 20
type Left = Int where 0 <= it <= 4

test "a bundle is found if there's enough, and has no spare pack" (
  wanted: Amount,
  shelves: List<(Amount, Left)>,
) {
  found = combine(wanted, shelves.map(((size, left)) => (Int(size), Int(left))))
  expect (found is not none) == (shelves.sum(((size, left)) => size * left) >= wanted)
  if found is some(packs) {
    amount = packs.sum(((size, count)) => size * count)
    expect amount >= wanted and packs.all(((size, _)) => amount - size < wanted)
  }
}

test "offers are the stocked products that the shopper accepts, best first" {
  products = [yogurt(500, 1), yogurt(400, 1), yogurt(300, 1), yogurt(200, 0)]
  wave = Wave { products: products + [yogurt(500, 1, contains: ["nuts"])], orders: [] }
  ratings: Ratings = Map.of_pairs([(0, Map.of_pairs([(1, 60), (2, 100), (3, 90), (4, 95)]))])
  offers = offers_for(wave, ratings, order([0], excludes: ["nuts"]), Item { product: 0 })
  expect offers.map(offer => offer.product) == [0, 2, 1]
  expect penalty_of(one_pack(1) + one_pack(2), offers) == 41
}

// Go lists a map's entries in a different order on each run.
test "equal offers come in the same order, however the ratings are listed" {
  wave = Wave {
    products: [yogurt(500, 0), yogurt(250, 1), yogurt(500, 1), yogurt(500, 1)],
    orders: [],
  }

  listed = each([1, 2, 3], [3, 2, 1])
  ratings: Ratings = Map.of_pairs([(0, Map.of(listed, id => (id, 90)))])
  offers = offers_for(wave, ratings, order([0]), Item { product: 0 })
  expect offers.map(offer => offer.product) == [2, 3, 1]
}
