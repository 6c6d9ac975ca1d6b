// In a ring, each item's substitute is the product that was ordered for the next one. Passing those
// packs along gives everyone in it just what they ordered, and takes nothing from anyone else.
import ../allocation { one_pack }
import ../wave { ProductId }
import ./board { Board }
import ./needs { NeedId, Needs }

// An item, and a product that it holds as a substitute.
data Link { id: NeedId, held: ProductId }

// Follows the links from each product in turn. A link is dropped once its item is as ordered or it
// leads nowhere, so the work is in proportion to the number of substitutes.
pub fn undo_rings(needs: Needs, edit board: Board) {
  var links = links_by_ordered_product(needs, board)
  for first in 0..links.size {
    // The last link of each product on the path leads to the next product.
    var path = Set<ProductId>()
    path.add(first)
    while not path.is_empty() {
      product = path.key_at(path.size - 1)
      link = links[product].last() else {
        path.swap_remove(product)
        continue
      }

      if board.bundles[link.id] == one_pack(product) or links[link.held].is_empty() {
        _ = links[product].pop()
      } else if path.position(link.held) is some(ring_start) {
        for at in reverse ring_start..path.size {
          ordered = path.key_at(at)
          followed = links[ordered].pop() else panic("each product on the path has a link")
          board.give(needs.all, followed.id, one_pack(ordered))
          if at > ring_start { path.swap_remove(ordered) }
        }
      } else {
        path.add(link.held)
      }
    }
  }

  board.keep()
}

fn links_by_ordered_product(needs: Needs, board: Board) -> List<List<Link>> {
  var links = List.filled(board.left.size, List<Link>())
  for id, need in needs.all {
    for pick in board.bundles[id] {
      if pick.product != need.product { links[need.product].push(Link { id, held: pick.product }) }
    }
  }

  links
}
