// One move of the search. It takes packs from the shoppers who hold them, and those shoppers look
// for others in turn, until each is supplied again or left out. A move always ends within the
// stock and with every tied set whole, but it may make things worse, and its caller then undoes it.
import random { Rng }
import ../allocation { Bundle, max_packs }
import ../wave { ProductId }
import ./board { Board }
import ./needs { GroupId, NeedId, Needs }
import ./offers { Offer, draw_bundle, make_bundle, penalty_of, size_to_beat }
import ./steps { Steps, steps_to_bundle, steps_to_draw, steps_to_scan }

// A move has at most this many tries to find a holder who'd lose little.
const max_holder_samples = 12

// For a set that's partly picked, each of those tries may compare this many holders' totes.
const max_totes_compared = 64

// A move offers each freed product to at most this many of the groups that wait for it.
const max_waiting_samples = 4

// A move that has taken back this many of the packs that it gave out is going in circles.
const max_taken_back = 100

// For each product, the missing priority groups that could use it. The last goes first.
pub type Queues = Map<ProductId, List<GroupId>>

// How an item that finds enough on the shelves chooses its packs.
type Packing = best_rated | random_mix

pub type Mover {
  pub board: Board,
  pub rng: Rng,
  pub steps: Steps,  // Moves only spend these. Whoever makes the moves decides how many they get.
  moved: Set<NeedId> = Set(),
  displaced: List<NeedId> = [],
  left_out: Set<GroupId> = Set(),
  freed: Set<ProductId> = Set(),
  taken_back: Int = 0,
  origin: List<Bundle>,  // By need: what it had when the search began.
}

pub fn Mover.new(take board: Board) -> Mover {
  origin = copy board.bundles
  Mover { board, rng: random.new(1), steps: Steps.new(0), origin }
}

// Supplies these groups' missing items, at other shoppers' expense if need be.
pub fn Mover.supply(edit self, needs: Needs, groups: [GroupId]) {
  @begin()
  var ids = groups.flat_map(group => needs.groups[group].needs)
  @steps.spend(steps_to_scan(ids.size))
  ids.retain(id => not @board.is_supplied(id))
  @rng.shuffle(edit ids)
  for id in ids {
    if @taken_back > max_taken_back or not @seize(needs, id, needs.all[id].offers, :best_rated) {
      @displaced.push(id)
    }
  }

  @settle(needs, :best_rated)
}

// Gives a supplied item something that's rated at least as well as what it has.
pub fn Mover.upgrade(edit self, needs: Needs, id: NeedId) {
  @begin()
  if not @board.is_supplied(id) { return }  // It lost its packs after it was chosen as a target.

  need = needs.all[id]
  penalty = penalty_of(@board.bundles[id], need.offers)
  as_good = need.offers.partition_point(offer => offer.penalty <= penalty)

  // Trying one offer by itself reaches those that the earlier offers would always hide.
  from = @rng.below(as_good)
  to = if @rng.chance(0.5) { from + 1 } else { as_good }
  @release(needs, id)

  // A better rating may also need another mix of sizes, for this item or for those it displaces.
  packing: Packing = if @rng.chance(0.25) { :random_mix } else { :best_rated }
  if not @seize(needs, id, need.offers[from..to], packing) { @displaced.push(id) }
  @settle(needs, packing)
}

// Gives a group back what it had when the search began. Whoever has taken those packs since goes
// back too, and so on, and any who are left with nothing try the shelves.
pub fn Mover.restore(edit self, needs: Needs, group: GroupId) {
  @begin()

  // Two shoppers who traded several items can only trade back all at once.
  by_basket = @rng.chance(0.5)
  var restored = List<GroupId>(), taken = List<ProductId>(), next: GroupId? = group
  while next is some(first) {
    order = needs.owner_of(first)
    groups: List<GroupId> = if by_basket { needs.groups_by_order[order] } else { [first] }
    for id in groups.flat_map(each => needs.groups[each].needs) {
      @release(needs, id)
      @board.give(needs.all, id, @origin[id])
      for pick in @origin[id] { taken.push(pick.product) }
    }

    restored.extend(groups)
    while taken.last() is some(product) and @board.left[product] >= 0 { _ = taken.pop() }
    next = taken.last().map(product => needs.all[@find_newcomer(product)].group)
  }

  for each in restored { @supply_from_shelves(needs, each) }
}

// Returns a holder of an overdrawn product whose packs aren't those that it began with.
fn Mover.find_newcomer(edit self, product: ProductId) -> NeedId {
  count = @board.holders[product].size
  from = @rng.below(count)
  for looked in 0..count {
    id = @board.holders[product].key_at((from + looked) % count)
    if @board.bundles[id] != @origin[id] {
      @steps.spend(steps_to_scan(looked))
      return id
    }
  }

  panic("the search began within the stock")
}

// Offers what the move has freed to some of the groups that could use it.
pub fn Mover.pass_on_freed(edit self, needs: Needs, waiting: Map<ProductId, List<GroupId>>) {
  var asked = Set<GroupId>()  // A large tied set waits for many products, and is slow to try.
  for product in @freed.keys() {
    groups = waiting.get(product) else continue
    for _ in 0..max_waiting_samples {
      if @board.left[product] == 0 { break }
      group = groups[@rng.below(groups.size)]
      if asked.add(group) { @supply_from_shelves(needs, group) }
    }
  }
}

// Hands a basket's packs to the priority items that are waiting for them. The basket then makes do
// with what's on the shelves.
pub fn Mover.give_way(edit self, needs: Needs, order: Int, edit queues: Queues) {
  @begin()
  @steps.spend(steps_to_scan(needs.groups_by_order[order].size))
  groups = needs.groups_by_order[order].filter(group => {
    needs.groups[group].needs.any(id => @board.bundles[id].any(pick => queues.has(pick.product)))
  })

  for id in groups.flat_map(group => needs.groups[group].needs) { @release(needs, id) }

  // A group stays in a queue only if it takes something now, since this move may yet be undone.
  var asked = Set<GroupId>()
  for product in @freed.keys() {
    edit queue = queues.get(product) else continue
    for at in reverse 0..queue.size {
      if @board.left[product] == 0 { break }
      missing = @board.cost.priority_missing
      if asked.add(queue[at]) { @supply_from_shelves(needs, queue[at]) }
      if @board.cost.priority_missing == missing { _ = queue.swap_remove(at) }
    }

    if queue.is_empty() { queues.swap_remove(product) }
  }

  for group in groups { @supply_from_shelves(needs, group) }
}

// Supplies a missing group if the packs that nobody holds are enough for all of it.
pub fn Mover.supply_from_shelves(edit self, needs: Needs, group: GroupId) {
  if not @board.is_missing(needs, group) { return }
  ids = needs.groups[group].needs
  for at, id in ids {
    if not @take_from_shelves(needs, id, needs.all[id].offers, :best_rated) {
      for supplied in ids[..at] { @board.give(needs.all, supplied, []) }
      return
    }
  }
}

// Gives a supplied item something better, if its own packs and those that nobody holds allow it.
pub fn Mover.upgrade_from_shelves(edit self, needs: Needs, id: NeedId) {
  need = needs.all[id]
  bundle = @board.bundles[id]
  penalty = penalty_of(bundle, need.offers)
  better = need.offers.partition_point(offer => offer.penalty < penalty)
  if better == 0 { return }

  @board.give(needs.all, id, [])
  if not @take_from_shelves(needs, id, need.offers[..better], :best_rated) {
    @board.give(needs.all, id, bundle)
  }
}

fn Mover.begin(edit self) {
  @steps.spend(1)
  @taken_back = 0
  @moved.clear()
  @left_out.clear()
  @freed.clear()
}

// Finds something else for each displaced item. Short chains are the likeliest to help, but any
// length can come up.
fn Mover.settle(edit self, needs: Needs, packing: Packing) {
  var seizures = 0
  while @rng.chance(0.7) { seizures += 1 }

  while @displaced.pop() is some(id) {
    need = needs.all[id]
    if @left_out.has(need.group) { continue }
    if @take_from_shelves(needs, id, need.offers, packing) { continue }
    seizures -= 1
    if seizures >= 0 and @seize(needs, id, need.offers, packing) { continue }

    @left_out.add(need.group)
    for member in needs.groups[need.group].needs {
      if member != id { @steps.spend(steps_to_scan(needs.all[member].offers.size)) }
      @release(needs, member)
    }
  }
}

fn Mover.take_from_shelves(
  edit self,
  needs: Needs,
  id: NeedId,
  offers: [Offer],
  packing: Packing,
) -> Bool {
  @steps.spend(steps_to_bundle(offers.size))
  size = needs.all[id].size
  var bundle = make_bundle(size, offers, @board.left) else return false
  if packing is :random_mix and draw_bundle(size, offers, @board.left, edit @rng) is some(mix) {
    bundle = mix
  }

  @board.give(needs.all, id, bundle)
  @moved.add(id)
  true
}

// Displaces holders of the offered products until the item can be made up from them.
fn Mover.seize(edit self, needs: Needs, id: NeedId, offers: [Offer], packing: Packing) -> Bool {
  while not @take_from_shelves(needs, id, offers, packing) {
    on_shelves = offers.sum(offer => @board.left[offer.product])
    if on_shelves >= max_packs { return @seize_larger(needs, id, offers, packing) }
    if not @displace(needs, id, offers) { return false }
  }

  true
}

// Seizes for an item that has plenty of packs on the shelves, but only ones that are too small.
fn Mover.seize_larger(
  edit self,
  needs: Needs,
  id: NeedId,
  offers: [Offer],
  packing: Packing,
) -> Bool {
  // To share, it starts with the smallest packs, which may leave a large one for whoever it
  // displaces.
  is_sharing = @rng.chance(0.5)
  var preferred = copy offers
  if is_sharing { preferred.sort_by_int(offer => offer.size) }
  loop {
    @steps.spend(2 * steps_to_bundle(offers.size))
    too_small = size_to_beat(needs.all[id].size, offers, @board.left)
    larger = offers.filter(offer => offer.size > too_small)
    if not @displace(needs, id, larger, is_sharing) { return false }
    if @take_from_shelves(needs, id, preferred, packing) { return true }
  }
}

// Takes the packs from one holder of an offered product. Returns false if there's no holder.
fn Mover.displace(
  edit self,
  needs: Needs,
  taker: NeedId,
  offers: [Offer],
  is_sharing: Bool = false,
) -> Bool {
  // In a long queue, few of the holders may have less to put back than the taker has.
  totes = if needs.all[taker].sound.count > 0 and @rng.chance(0.5) { max_totes_compared } else { 1 }
  holder = @choose_holder(needs, offers, is_sharing, totes) else return false
  if @moved.has(holder) { @taken_back += 1 }
  @release(needs, holder)
  @displaced.push(holder)
  if needs.all[taker].has_priority { @displace_more(needs, taker, holder) }
  true
}

// Rule 4 may allow few baskets to be broken for a priority order's tied set. So one that has just
// been broken gives up the rest of that line too, and takes back whatever the set leaves.
fn Mover.displace_more(edit self, needs: Needs, taker: NeedId, holder: NeedId) {
  wanted = needs.groups[needs.all[taker].group].needs.size - 1
  need = needs.all[holder]
  if wanted == 0 or need.has_priority or @board.missing[need.order] > 1 { return }

  ids = needs.of_order(need.order)
  @steps.spend(steps_to_scan(ids.size))
  same = ids.filter(id => id != holder and needs.all[id].product == need.product)
  for id in same.first_items(wanted) {
    @release(needs, id)
    @displaced.push(id)
  }
}

fn Mover.release(edit self, needs: Needs, id: NeedId) {
  @steps.spend(1)
  for pick in @board.bundles[id] { @freed.add(pick.product) }
  @board.give(needs.all, id, [])
}

// Samples the holders of the offered products, and returns the one who'd lose least. A tie
// goes to whoever has least to put back, and then, if the packs are to be shared, to whoever holds
// the largest amount.
fn Mover.choose_holder(
  edit self,
  needs: Needs,
  offers: [Offer],
  is_sharing: Bool,
  totes: Int,
) -> NeedId? {
  held = offers.filter(offer => not @board.holders[offer.product].is_empty())
  if held.is_empty() { return none }

  samples = List.filled_by(1 + @rng.below(max_holder_samples), _ => {
    offer = held[@rng.below(held.size)]
    (@draw_holder(needs, offer.product, totes), offer)
  })

  for (holder, _) in samples { @steps.spend(steps_to_scan(needs.all[holder].offers.size)) }
  (chosen, _) = try samples.min_by(((holder, offer)) => {
    shared = if is_sharing { offer.size * @board.packs_held(holder, offer.product) } else { 0 }
    loss = @likely_loss(needs, holder)
    must_keep = loss is :this_move or (loss is :basket and @board.baskets_gained() < 0)
    sets_back_priority = needs.all[holder].has_priority and loss is :item | :tied_set | :basket
    (must_keep, sets_back_priority, Int(loss), needs.all[holder].sound.count, -shared)
  })

  chosen
}

// Draws up to this many holders of the product, and returns the one with least to put back.
fn Mover.draw_holder(edit self, needs: Needs, product: ProductId, totes: Int) -> NeedId {
  holders = @board.holders[product]
  count = min(totes, holders.size)
  @steps.spend(steps_to_draw(count))
  var best = holders.key_at(@rng.below(holders.size))
  for _ in 1..count {
    other = holders.key_at(@rng.below(holders.size))
    if needs.all[other].sound.count < needs.all[best].sound.count { best = other }
  }

  best
}

// From least to most.
type Loss = nothing | substitution | item | tied_set | basket | this_move

fn Mover.likely_loss(self, needs: Needs, holder: NeedId) -> Loss {
  need = needs.all[holder]
  if @moved.has(holder) { return :this_move }
  if make_bundle(need.size, need.offers, @board.left) is some(other) {
    is_worse = penalty_of(other, need.offers) > penalty_of(@board.bundles[holder], need.offers)
    return if is_worse { :substitution } else { :nothing }
  }

  if @board.missing[need.order] == 0 { return :basket }
  if needs.groups[need.group].needs.size > 1 or need.sound.count > 0 { :tied_set } else { :item }
}
