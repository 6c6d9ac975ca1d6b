// What an item could be supplied with, and how smaller packs combine to make it up.
import random { Rng }
import ../allocation { Bundle, Pick, is_within_pack_limit, max_packs, one_pack }
import ../rules { may_pick }
import ../wave { Item, Order, ProductId, Ratings, Score, Wave }

// The penalty is 0 for the product that was ordered, and grows as the old module's score falls.
pub data Offer { product: ProductId, size: Int, penalty: Int }

const max_draws = 4

// Lists the stocked products that this shopper could be given for the item, best first.
pub fn offers_for(wave: Wave, ratings: Ratings, order: Order, item: Item) -> List<Offer> {
  var penalties = Map<ProductId, Int>()
  if ratings.get(item.product) is some(scores) {
    for product, score in scores { penalties[product] = penalty_for(score) }
  }

  penalties[item.product] = 0

  var offers = List<Offer>()
  for product, penalty in penalties {
    if may_pick(wave, ratings, order, item, product) and wave.products[product].stock > 0 {
      offers.push(Offer { product, size: wave.products[product].size, penalty })
    }
  }

  offers.sorted_by(offer => (offer.penalty, -offer.size, offer.product))
}

fn penalty_for(score: Score) -> Int { 101 - score }

// A sound item's packs needn't be among the offers, since their shelves may be empty by now.
pub fn penalty_as_picked(ratings: Ratings, item: Item) -> Int {
  substitutes = item.picked.filter(pick => pick.product != item.product)
  substitutes.map(pick => penalty_for(ratings[item.product][pick.product])).max() else 0
}

// A bundle is only as good as its worst pack.
pub fn penalty_of(bundle: Bundle, offers: [Offer]) -> Int {
  if bundle.is_empty() { return 0 }
  worst = offers.last_where(offer => bundle.any(pick => pick.product == offer.product))
  worst?.penalty else panic("a bundle is made from its item's offers")
}

// Makes up the wanted amount from the packs that are left, using the earliest offers that can do
// it within the limit on packs. That's either one pack that's large enough, or several smaller ones
// with none to spare.
pub fn make_bundle(wanted: Int, offers: [Offer], left: [Int]) -> Bundle? {
  bundle = try from_earliest_packs(wanted, offers, left)
  if is_within_pack_limit(bundle) { bundle } else { from_largest_packs(wanted, offers, left) }
}

// This may take too many packs.
fn from_earliest_packs(wanted: Int, offers: [Offer], left: [Int]) -> Bundle? {
  var gathered = List<(Offer, Int)>(), amount = 0
  for offer in offers {
    if left[offer.product] == 0 { continue }
    if offer.size >= wanted { return one_pack(offer.product) }

    // Gathering thousands of products is slow, so first make sure that there's a bundle to find.
    if gathered.size == max_packs and from_largest_packs(wanted, offers, left) is none { break }

    count = min(left[offer.product], (wanted - amount).ceil_div(offer.size))
    gathered.push((offer, count))
    amount += count * offer.size
    if amount >= wanted { return without_spare_packs(gathered, amount - wanted) }
  }

  none
}

// If any packs within the limit would do then so would the largest, so this misses no way to supply
// the item.
fn from_largest_packs(wanted: Int, offers: [Offer], left: [Int]) -> Bundle? {
  largest = largest_packs(wanted, offers, left)
  if largest.sum(pack => pack.size) >= wanted { from_packs(largest, wanted) } else { none }
}

// For an item that can't be made up from what's left, only a pack over this size could help.
pub fn size_to_beat(wanted: Int, offers: [Offer], left: [Int]) -> Int {
  largest = largest_packs(wanted, offers, left)
  if largest.size < max_packs { 0 } else { largest[max_packs - 1].size }
}

// Goes through the packs in order, keeping as many of the largest as a bundle can have, until those
// are enough or there are no more. Returns them largest first.
fn largest_packs(wanted: Int, offers: [Offer], left: [Int]) -> List<Offer> {
  var largest = List<Offer>(), too_small = 0
  for offer in offers {
    // There may be thousands of offers, and most are turned away here.
    if offer.size <= too_small or left[offer.product] == 0 { continue }
    for _ in 0..left[offer.product] {
      largest.truncate(max_packs - 1)
      largest.insert(largest.partition_point(pack => pack.size >= offer.size), offer)
      if largest.sum(pack => pack.size) >= wanted { return largest }
      if largest.size == max_packs { too_small = largest[max_packs - 1].size }
      if offer.size <= too_small { break }
    }
  }

  largest
}

// Makes up the wanted amount with little to spare, whatever the ratings. It tries a few ways at
// random, so any mix of sizes can come up, and it may find none where there is one.
pub fn draw_bundle(wanted: Int, offers: [Offer], left: [Int], edit rng: Rng) -> Bundle? {
  stocked = offers.filter(offer => left[offer.product] > 0)
  if stocked.is_empty() { return none }
  drawn = List.filled_by(1 + rng.below(max_draws), _ => draw_packs(wanted, stocked, left, edit rng))
  enough = drawn.filter(packs => packs.sum(pack => pack.size) >= wanted)
  packs = try enough.min_by(each => each.sum(pack => pack.size))
  from_packs(packs.sorted_by(pack => (-pack.size, pack.product)), wanted)
}

// Draws packs at random, but ends with the smallest that's enough. These may fall short.
fn draw_packs(wanted: Int, offers: [Offer], left: [Int], edit rng: Rng) -> List<Offer> {
  var packs = List<Offer>(), lacking = wanted
  while lacking > 0 and packs.size < max_packs {
    usable = offers.filter(offer => left[offer.product] > packs.count(pack => pack == offer))
    slots = max_packs - packs.size
    var next = rng.choice(usable.filter(offer => offer.size * slots >= lacking)) else break
    if next.size >= lacking and rng.chance(0.8) {
      for offer in usable {
        if lacking <= offer.size < next.size { next = offer }
      }
    }

    packs.push(next)
    lacking -= next.size
  }

  packs
}

// The packs of each product have to be next to each other.
fn from_packs(packs: [Offer], wanted: Int) -> Bundle {
  gathered = packs.chunks_by(pack => pack.product).map(same => (same[0], Int(same.size)))
  without_spare_packs(gathered, packs.sum(pack => pack.size) - wanted)
}

// The last pack may have overshot by enough to make some earlier, smaller ones needless.
fn without_spare_packs(gathered: [(Offer, Int)], surplus: Int) -> Bundle {
  var bundle = List<Pick>(), spare = surplus
  for (offer, count) in gathered {
    returned = min(count, spare / offer.size)
    spare -= returned * offer.size
    if returned < count {
      bundle.push(Pick { product: offer.product, count: u32(count - returned) })
    }
  }

  bundle
}
