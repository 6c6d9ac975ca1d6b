// The Go side of legacy.stet. stet adds its types and a main function to this package.
package main

import "substitutes/legacy"

func catalog(products []LegacyProduct) legacy.Catalog {
	converted := make([]legacy.Product, len(products))
	for id, product := range products {
		converted[id] = legacy.Product(product)
	}
	return legacy.NewCatalog(converted)
}

// Rate rates the acceptable substitutes for each wanted product.
func Rate(products []LegacyProduct, wanted []Int) map[Int]map[Int]Int {
	store := catalog(products)
	ratings := make(map[Int]map[Int]Int, len(wanted))
	for _, id := range wanted {
		ratings[id] = map[Int]Int{}
		for _, substitute := range store.Substitutes(id) {
			ratings[id][substitute.Product] = substitute.Rating
		}
	}
	return ratings
}
