// The search measures its work in steps and not in time, so that the same wave always gets the same
// answer. A step is about as much work as giving one item its packs. The counts decide where each
// part of the search stops, so a change to any of them changes the plans for large waves.

// The steps that a part of the search has spent, and how many it may. It only looks at what's left
// between its tries, so the last of those may overrun.
pub type Steps { pub readonly spent: Int = 0, limit: Int }

pub fn Steps.new(allowed: Int) -> Steps { Steps { limit: allowed } }

// This is below 0 after an overrun.
pub fn Steps.left(self) -> Int { @limit - @spent }

pub fn Steps.spend(edit self, count: Int) { @spent += count }

// Adds to what's left, so these steps first make up for any overrun.
pub fn Steps.allow(edit self, count: Int) { @limit += count }

pub fn Steps.set_left(edit self, count: Int) { @limit = @spent + count }

// Looking through offers, holders or items is quickest. Drawing holders at random is slower, and
// filing entries in a set or a map is slowest.
const scanned_per_step = 32
const drawn_per_step = 16
const filed_per_step = 4

pub fn steps_to_scan(entries: Int) -> Int { entries / scanned_per_step }

pub fn steps_to_draw(holders: Int) -> Int { holders / drawn_per_step }

pub fn steps_to_file(entries: Int) -> Int { entries / filed_per_step }

// For one try at making up an item from this many offers.
pub fn steps_to_bundle(offers: Int) -> Int { 1 + steps_to_scan(offers) }
