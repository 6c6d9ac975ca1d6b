// A wave as the search sees it: one flat list of the items that are still due, each with what it
// could be given.
import ../allocation { Allocation, Bundle }
import ../totes { may_stay }
import ../wave { ProductId, Ratings, Wave }
import ./offers { Offer, make_bundle, offers_for, penalty_as_picked }

pub type NeedId = Int
pub type GroupId = Int

// Items of one kind have the same size and offers, so they could all be given the same packs.
pub type Kind = Int

pub data Need {
  order: Int,
  position: Int,       // Among all of its order's items.
  has_priority: Bool,  // Its order's.
  group: GroupId,
  product: ProductId,  // The one that was ordered.
  kind: Kind,
  size: Int,
  offers: Frozen<List<Offer>>,
  old_bundle: Bundle,
  sound: SoundItems = SoundItems {},  // Its group's. They're here since each move looks at many.
  leads_group: Bool,  // A group stands or falls as one, so only this need accounts for those.
}

// How many items count as missing when this one is.
pub fn Need.items_at_stake(self) -> Int {
  if @leads_group { 1 + @sound.count } else { 1 }
}

pub fn Need.amount_in(self, bundle: Bundle) -> Int {
  bundle.sum(pick => {
    offer = @offers.first_where(each => each.product == pick.product)
    (offer?.size else panic("a bundle is made from its item's offers")) * pick.count
  })
}

// The part of a tied set that's already in its tote, and goes back if the rest is left out.
pub data SoundItems { count: Int = 0, penalty: Int = 0 }

// Items that are supplied or left out as one: a tied set, or a single item with no tie.
pub data Group {
  needs: List<NeedId> = [],
  is_hopeless: Bool = false,  // The whole store's stock couldn't supply one of its items.
}

// What it costs to leave items out, apart from their basket.
pub data Weight { has_priority: Bool, items: Int, put_back: Int }

pub Weight is Ordered

pub data Needs {
  all: List<Need> = [],
  groups: List<Group> = [],
  groups_by_order: List<List<GroupId>> = [],
  priority_by_order: List<Bool>,
}

pub fn Needs.of(wave: Wave, ratings: Ratings, before: Allocation) -> Needs {
  var needs = Needs { priority_by_order: wave.orders.map(order => order.has_priority) }

  // Most items have the same offers as many others, so those are worked out once and shared.
  var known_offers = Map<(ProductId, Bool, List<Text>), (Kind, Frozen<List<Offer>>, Bool)>()
  stock = wave.products.map(product => Int(product.stock))
  for at, order in wave.orders {
    needs.groups_by_order.push([])
    var ties = Map<Text, GroupId>(), sound_by_tie = Map<Text, SoundItems>()
    for position, item in order.items {
      if may_stay(wave, ratings, order, item) {
        edit sound = sound_by_tie.get_or_insert(item.tie else continue, SoundItems {})
        sound.count += 1
        sound.penalty += penalty_as_picked(ratings, item)
        continue
      }

      size = wave.products[item.product].size
      next_kind = known_offers.size
      (kind, offers, is_hopeless) = known_offers.get_or_insert_by(
        (item.product, item.allows_substitutes, order.exclusions),
        () => {
          found = Frozen.of(offers_for(wave, ratings, order, item))
          (next_kind, found, make_bundle(size, found, stock) is none)
        },
      )

      group = match item.tie {
        some(tie) => ties.get_or_insert_by(tie, () => needs.add_group(at))
        none => needs.add_group(at)
      }

      needs.groups[group].needs.push(needs.all.size)
      if is_hopeless { needs.groups[group].is_hopeless = true }
      needs.all.push(Need {
        order: at,
        position,
        has_priority: order.has_priority,
        group,
        product: item.product,
        kind,
        size,
        offers,
        old_bundle: before[at][position],
        leads_group: needs.groups[group].needs.size == 1,
      })
    }

    for tie, sound in sound_by_tie {
      group = ties.get(tie) else continue  // The set lacks nothing, so it stays.
      for id in needs.groups[group].needs { needs.all[id].sound = sound }
    }
  }

  needs
}

pub fn Needs.of_order(self, order: Int) -> List<NeedId> {
  @groups_by_order[order].flat_map(group => @groups[group].needs)
}

pub fn Needs.by_kind(self, ids: [NeedId]) -> List<List<NeedId>> {
  var kinds = Map<Kind, List<NeedId>>()
  for id in ids { kinds.get_or_insert(@all[id].kind, []).push(id) }
  kinds.values()
}

// A group's items share their order and their sound items, and are all supplied or all missing
// between moves. So the first of them speaks for the rest.
pub fn Needs.leader_of(self, group: GroupId) -> NeedId { @groups[group].needs[0] }

pub fn Needs.owner_of(self, group: GroupId) -> Int { @all[@leader_of(group)].order }

pub fn Needs.has_priority(self, group: GroupId) -> Bool { @all[@leader_of(group)].has_priority }

pub fn Needs.weight_of(self, group: GroupId) -> Weight {
  leader = @all[@leader_of(group)]
  put_back = leader.sound.count
  Weight {
    has_priority: leader.has_priority,
    items: @groups[group].needs.size + put_back,
    put_back,
  }
}

fn Needs.add_group(edit self, order: Int) -> GroupId {
  group = @groups.size
  @groups.push(Group {})
  @groups_by_order[order].push(group)
  group
}
