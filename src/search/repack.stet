// Makes room for missing items by giving supplied ones other packs. Items take the best-rated packs
// that they find, which may be more than they need, or the only ones that another item can use.
// Nobody goes without by repacking, so only ratings can suffer.
import random { Rng }
import ../allocation { Bundle }
import ../wave { ProductId }
import ./board { Board }
import ./needs { GroupId, Kind, NeedId, Needs }
import ./offers { draw_bundle, make_bundle }
import ./steps { Steps, steps_to_bundle, steps_to_file }

// Each item that's made room for earns this many more steps, so a long line gets all that it needs.
const steps_earned = 400

// No item gets more tries than this, however few others are missing.
const max_tries = 2000

// A product's holders, with those together that are of one kind and have the same packs. Drawing
// from these finds the odd one out as easily among thousands as among a few.
type Lots = Map<(Kind, Bundle), Set<NeedId>>

pub type Repacker {
  rng: Rng,
  pub readonly steps: Steps,
  lots: Map<ProductId, Lots> = Map(),  // Only for the products that have been drawn from.
}

// The missing items share these steps. Each repacker needs a new seed, or it could repeat the tries
// that the last one failed with. Callers use their own count of steps, since that moves on between
// repackers and yet is the same on every run.
pub fn Repacker.new(steps: Int, seed: Int) -> Repacker {
  Repacker { rng: random.new(seed), steps: Steps.new(steps) }
}

// Supplies as many of these missing groups as it can. The board must have no tentative changes.
pub fn Repacker.supply(edit self, needs: Needs, edit board: Board, groups: [GroupId]) {
  // A batch is a tied set, or the single items of one kind. It ends at the first that doesn't fit.
  members = groups.map(group => needs.groups[group].needs)
  singles = members.filter(ids => ids.size == 1).map(ids => ids[0])
  batches = members.filter(ids => ids.size > 1) + needs.by_kind(singles)
  var waiting = batches.sum(ids => ids.size)
  for ids in batches.sorted_by(ids => -ids.size) {
    if @steps.left() <= 0 { return }

    // The later batches' share of the steps is held back from this one.
    held_back = @steps.left() * (waiting - ids.size) / waiting
    @steps.set_left(@steps.left() - held_back)
    waiting -= ids.size
    @lots.clear()
    for id in ids {
      if not @make_room(needs, edit board, id) { break }
      if needs.groups[needs.all[id].group].needs.last() == id { board.keep() }
    }

    board.undo(needs.all)
    @steps.allow(held_back)
  }
}

// Supplies one missing item if it can. Nothing else may change the board between these calls.
pub fn Repacker.make_room(edit self, needs: Needs, edit board: Board, id: NeedId) -> Bool {
  need = needs.all[id]
  if make_bundle(need.size, need.offers, board.left) is some(bundle) {
    board.give(needs.all, id, bundle)
    @file(needs, board, id)
    return true
  }

  for _ in 0..max_tries {
    if @steps.left() <= 0 { return false }
    @repack_a_few(needs, edit board, id)
    if board.is_supplied(id) {
      @steps.allow(steps_earned)
      return true
    }
  }

  false
}

// Pools a few holders' packs with those on the shelves, and shares them out again with the missing
// item. If that gets nothing, it's still a step on the way so long as the holders use no more.
fn Repacker.repack_a_few(edit self, needs: Needs, edit board: Board, missing: NeedId) {
  mark = board.mark()
  var ids: List<NeedId> = [missing], amount_freed = 0
  loop {
    holder = @draw_holder(needs, board, ids[@rng.below(ids.size)]) else break
    @unfile(needs, board, holder)
    amount_freed += needs.all[holder].amount_in(board.bundles[holder])
    board.give(needs.all, holder, [])
    ids.push(holder)
    if @rng.chance(0.4) { break }
  }

  @rng.shuffle(edit ids)
  for id in ids {
    need = needs.all[id]
    @steps.spend(2 * steps_to_bundle(need.offers.size))
    bundle = draw_bundle(need.size, need.offers, board.left, edit @rng) else continue
    amount_freed -= need.amount_in(bundle)
    board.give(needs.all, id, bundle)
  }

  is_gain = board.is_supplied(missing) or amount_freed >= 0
  if not is_gain or ids.any(id => id != missing and not board.is_supplied(id)) {
    board.undo(needs.all, mark)
  }

  for id in ids { @file(needs, board, id) }
}

// Draws a holder of something that this item could use.
fn Repacker.draw_holder(edit self, needs: Needs, board: Board, taker: NeedId) -> NeedId? {
  held = needs.all[taker].offers.filter(offer => not board.holders[offer.product].is_empty())
  product = (try @rng.choice(held)).product
  if not @lots.has(product) {
    @steps.spend(steps_to_file(board.holders[product].size))
    @lots[product] = Lots()
    for id in board.holders[product] { @file(needs, board, id) }
  }

  lot = @lots[product].value_at(@rng.below(@lots[product].size))
  lot.key_at(lot.size - 1)
}

fn Repacker.file(edit self, needs: Needs, board: Board, id: NeedId) {
  for pick in board.bundles[id] {
    edit lots = @lots.get(pick.product) else continue
    lots.get_or_insert((needs.all[id].kind, board.bundles[id]), Set()).add(id)
  }
}

fn Repacker.unfile(edit self, needs: Needs, board: Board, id: NeedId) {
  key = (needs.all[id].kind, board.bundles[id])
  for pick in board.bundles[id] {
    edit lots = @lots.get(pick.product) else continue
    lots[key].swap_remove(id)
    if lots[key].is_empty() { lots.swap_remove(key) }
  }
}
