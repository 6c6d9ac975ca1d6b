// Runs the search with few steps, for the tests of what it promises whatever its random moves find.
import ../allocation { Allocation, Bundle, complete_baskets }
import ../legacy { old_allocation }
import ../rules { check_items, check_stock }
import ../sound_items { check_sound_items }
import ../ties { check_ties }
import ../totes { may_stay, still_due, with_sound_items }
import ../wave { Ratings, Wave }
import ./search { reallocate }

// Checks the rules on the whole wave, and returns what's still due and what that's given. The low
// limit leaves the search as short of steps as it is on a huge wave.
pub fn search_in_haste(wave: Wave, ratings: Ratings) -> (Wave, Allocation) {
  due = still_due(wave, ratings)
  before = with_sound_items(wave, ratings, old_allocation(due))
  after = reallocate(wave, ratings, before, problem_limit: 1)
  expect check_items(wave, ratings, after) and check_stock(wave, ratings, after)
  expect check_ties(wave, after) and check_sound_items(wave, ratings, after)
  expect complete_baskets(after) >= complete_baskets(before)

  var given = List.filled(wave.orders.size, List<Bundle>())
  for at, shopper in wave.orders {
    for position, item in shopper.items {
      if not may_stay(wave, ratings, shopper, item) { given[at].push(after[at][position]) }
    }
  }

  (due, given)
}
