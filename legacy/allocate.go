package legacy

import "slices"

// Missing stands for an item that couldn't be served.
const Missing = -1

// Item is one pack that a shopper ordered.
type Item struct {
	Product           int
	AllowsSubstitutes bool
}

// Order is a shopper's items, and the labels that no substitute may have.
type Order struct {
	Exclusions []string
	Items      []Item
}

// Allocate serves the orders in turn, and returns a product or Missing for each of their items.
// An item gets what was ordered while that lasts, and then the best substitute that's left.
func (c Catalog) Allocate(orders []Order) [][]int {
	left := make([]int, len(c.products))
	for id, product := range c.products {
		left[id] = product.Stock
	}

	baskets := make([][]int, len(orders))
	for at, order := range orders {
		for _, item := range order.Items {
			id := c.choose(item, order.Exclusions, left)
			if id != Missing {
				left[id]--
			}
			baskets[at] = append(baskets[at], id)
		}
	}
	return baskets
}

func (c Catalog) choose(item Item, exclusions []string, left []int) int {
	if left[item.Product] > 0 {
		return item.Product
	}
	if !item.AllowsSubstitutes {
		return Missing
	}

	best := Substitute{Product: Missing}
	for _, substitute := range c.Substitutes(item.Product) {
		product := c.products[substitute.Product]

		// One pack replaces one pack, so a smaller one won't do.
		isEnough := product.Size >= c.products[item.Product].Size
		if substitute.Rating > best.Rating && left[substitute.Product] > 0 && isEnough && !product.hasAny(exclusions) {
			best = substitute
		}
	}
	return best.Product
}

func (p Product) hasAny(labels []string) bool {
	return slices.ContainsFunc(labels, func(label string) bool { return slices.Contains(p.Labels, label) })
}
