// Package legacy is the old substitution module. It rates possible substitutes, and serves orders
// in arrival order.
package legacy

// Acceptable is the lowest rating at which a substitute is offered.
const Acceptable = 60

// Product is one kind of pack on the store's shelves.
type Product struct {
	Category, Brand, Variety string
	Size                     int // in Unit
	Unit                     string
	Price, Stock             int
	Labels                   []string // the words that a shopper can exclude it by
}

// Substitute is a product, by its position in the catalog, with its rating.
type Substitute struct{ Product, Rating int }

// Rate says how well another product stands in for the wanted one, from 0 to 95.
func Rate(wanted, other Product) int {
	if other.Category != wanted.Category || other.Unit != wanted.Unit || other.Size > 2*wanted.Size {
		return 0
	}

	rating := 95
	if other.Variety != wanted.Variety {
		rating -= 20
	}
	if other.Brand != wanted.Brand {
		rating -= 10
	}
	if other.Size != wanted.Size {
		rating -= 5
	}

	// Each 5% more on the unit price costs a point, up to 40.
	theirs := uint64(other.Price) * uint64(wanted.Size)
	ours := uint64(wanted.Price) * uint64(other.Size)
	if theirs > ours {
		rating -= int(min(40, 20*float64(theirs-ours)/float64(ours)))
	}
	return rating
}

// Catalog is a store's products, indexed by category.
type Catalog struct {
	products   []Product
	categories map[string][]int
}

// NewCatalog indexes the products.
func NewCatalog(products []Product) Catalog {
	categories := map[string][]int{}
	for id, product := range products {
		categories[product.Category] = append(categories[product.Category], id)
	}
	return Catalog{products, categories}
}

// Substitutes lists the acceptable substitutes for a product, in the catalog's order.
func (c Catalog) Substitutes(wanted int) []Substitute {
	var found []Substitute
	for _, id := range c.categories[c.products[wanted].Category] {
		if rating := Rate(c.products[wanted], c.products[id]); id != wanted && rating >= Acceptable {
			found = append(found, Substitute{id, rating})
		}
	}
	return found
}
