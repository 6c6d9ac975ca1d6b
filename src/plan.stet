// A new allocation beside the old one. Only a Plan can be reported, and no Plan breaks a rule.
import ./allocation { Allocation, complete_baskets }
import ./legacy { old_allocation, old_ratings }
import ./rules {
  check_items, check_stock, is_within_stock, packs_in, promised, promised_covers_each_item,
  suits_shoppers,
}
import ./search/search { reallocate }
import ./sound_items { check_sound_items, keeps_sound_items }
import ./ties { check_ties, keeps_all_ties }
import ./totes { is_joined, is_sound, is_still_due, still_due, with_sound_items }
import ./wave { Ratings, Wave }

pub type Plan {
  pub readonly wave: Wave,
  pub readonly ratings: Ratings,
  pub readonly before: Allocation,
  pub readonly after: Allocation,
}
  claim keeps_rules(@wave, @ratings, @before, @after)

spec fn keeps_rules(wave: Wave, ratings: Ratings, before: Allocation, after: Allocation) -> Bool {
  suits_shoppers(wave, ratings, after)
    and is_within_stock(wave, ratings, after)
    and keeps_all_ties(wave, after)
    and keeps_sound_items(wave, ratings, after)
    and complete_baskets(after) >= complete_baskets(before)
}

// The harm behind rule 2, said without the rule's own terms: whatever the old module's ratings say,
// a shopper is never handed something that they excluded, unless they ordered that very product.
pub proof fn nobody_gets_what_they_excluded(plan: Plan, order: Size, item: Size, word: Text) {
  require order < plan.wave.orders.size and item < plan.wave.orders[order].items.size
  require plan.wave.orders[order].exclusions.has(word)
  claim every pick in plan.after[order][item] {
    pick.product == plan.wave.orders[order].items[item].product
      or not plan.wave.products[pick.product].labels.has(word)
  }
}

// The harm behind rule 1: nobody is sent to an empty shelf.
pub proof fn nothing_is_picked_from_an_empty_shelf(plan: Plan, order: Size, item: Size) {
  require order < plan.wave.orders.size and item < plan.wave.orders[order].items.size

  spec shopper = plan.wave.orders[order]
  claim is_sound(plan.wave, plan.ratings, shopper, shopper.items[item])
    or every pick in plan.after[order][item] { plan.wave.products[pick.product].stock > 0 }

  if not is_sound(plan.wave, plan.ratings, shopper, shopper.items[item]) {
    prove every id, _ in plan.wave.products {
      packs_in(plan.after[order][item], id) <= promised(plan.wave, plan.ratings, plan.after, id)
    } by {
      promised_covers_each_item(plan.wave, plan.ratings, plan.after, order, item, id)
    }
  }
}

// The harm behind rule 6: nobody opens their bag to find a heap of sachets in place of one item.
pub proof fn no_item_is_more_than_six_packs(plan: Plan, order: Size, item: Size) {
  require order < plan.wave.orders.size and item < plan.wave.orders[order].items.size
  claim plan.after[order][item].sum(pick => Int(pick.count)) <= 6
}

// The harm behind rule 7: nobody has to undo a good pick, while anything tied to it is supplied.
pub proof fn a_sound_item_leaves_only_with_its_whole_set(plan: Plan, at: Size, position: Size) {
  require at < plan.wave.orders.size and position < plan.wave.orders[at].items.size

  spec order = plan.wave.orders[at]
  spec item = order.items[position]

  require is_sound(plan.wave, plan.ratings, order, item)

  claim plan.after[at][position] == item.picked
    or (item.tie is some(tie) and every other, member in order.items {
      if member.tie == tie { plan.after[at][other].size == 0 }
    })
}

fn Plan.checked(
  take wave: Wave,
  take ratings: Ratings,
  take before: Allocation,
  take after: Allocation,
) -> Plan? {
  claim (result is not none) == old keeps_rules(wave, ratings, before, after)
  claim if result is some(plan) {
    identical(plan.wave, old wave)
      and identical(plan.ratings, old ratings)
      and plan.before == old before
      and plan.after == old after
  }

  if not check_items(wave, ratings, after) { return none }
  if not check_stock(wave, ratings, after) { return none }
  if not check_ties(wave, after) { return none }
  if not check_sound_items(wave, ratings, after) { return none }
  if complete_baskets(after) < complete_baskets(before) { return none }
  Plan { wave, ratings, before, after }
}

// The old module's allocation overdraws the stock or doesn't suit a shopper, so its count of
// complete baskets may be impossible to match.
pub data OldAllocationBreaksRules {}

pub fn plan_wave(take wave: Wave) -> Plan {
  claim if succeeds { identical(result.wave, old wave) }
  claim before old_ratings(given) { identical(given, old wave) }
  claim before old_allocation(given) {
    any old_ratings(_) returned scores { is_still_due(old wave, scores, given) }
  }

  claim if succeeds {
    old_ratings returned result.ratings and any old_allocation(_) returned answer {
      is_joined(old wave, result.ratings, answer, result.before)
    }
  }

  // No wave is refused unless the old module's own answer breaks a rule.
  claim if fails {
    any old_ratings(_) returned scores {
      any old_allocation(given) returned answer {
        not suits_shoppers(given, scores, answer) or not is_within_stock(given, scores, answer)
      }
    }
  }

  ratings = old_ratings(wave)
  due = still_due(wave, ratings)
  served = old_allocation(due)
  if not check_items(due, ratings, served) or not check_stock(due, ratings, served) {
    fail OldAllocationBreaksRules {}
  }

  before = with_sound_items(wave, ratings, served)
  after = reallocate(wave, ratings, before)
  Plan.checked(wave, ratings, before, after) else panic("the new allocation breaks a rule")
}
