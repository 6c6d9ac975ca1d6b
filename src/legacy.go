// The Go side of legacy.stet. stet adds its types and a main function to this package.
package main

import "substitutes/legacy"

func catalog(products []LegacyProduct) legacy.Catalog {
	converted := make([]legacy.Product, len(products))
	for id, product := range products {
		converted[id] = legacy.Product(product)
	}
	return legacy.NewCatalog(converted)
}

// Rate rates the acceptable substitutes for each wanted product.
func Rate(products []LegacyProduct, wanted []Int) map[Int]map[Int]Int {
	store := catalog(products)
	ratings := make(map[Int]map[Int]Int, len(wanted))
	for _, id := range wanted {
		ratings[id] = map[Int]Int{}
		for _, substitute := range store.Substitutes(id) {
			ratings[id][substitute.Product] = substitute.Rating
		}
	}
	return ratings
}

// Allocate gives the one pack, if any, that serves each item of each order.
func Allocate(products []LegacyProduct, orders []LegacyOrder) [][]*Int {
	converted := make([]legacy.Order, len(orders))
	for at, order := range orders {
		converted[at].Exclusions = order.Exclusions
		for _, item := range order.Items {
			converted[at].Items = append(converted[at].Items, legacy.Item(item))
		}
	}

	baskets := make([][]*Int, len(orders))
	for at, basket := range catalog(products).Allocate(converted) {
		baskets[at] = make([]*Int, len(basket))
		for i, id := range basket {
			if id != legacy.Missing {
				baskets[at][i] = &basket[i]
			}
		}
	}
	return baskets
}
