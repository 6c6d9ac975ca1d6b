{
  "products": [
    {"sku": "greek-500", "category": "yogurt", "brand": "Dale", "variety": "greek", "size": 500, "unit": "g", "price": 220, "stock": 0, "contains": ["milk"]},
    {"sku": "plain-500", "category": "yogurt", "brand": "Dale", "variety": "plain", "size": 500, "unit": "g", "price": 180, "stock": 0, "contains": ["milk"]},
    {"sku": "hazelnut-500", "category": "yogurt", "brand": "Moor", "variety": "hazelnut", "size": 500, "unit": "g", "price": 230, "stock": 0, "contains": ["milk", "nuts"]},
    {"sku": "greek-250", "category": "yogurt", "brand": "Dale", "variety": "greek", "size": 250, "unit": "g", "price": 120, "stock": 2, "contains": ["milk"]},
    {"sku": "taco-shells", "category": "shells", "size": 12, "unit": "each", "price": 200, "stock": 0, "contains": []},
    {"sku": "salsa", "category": "dip", "size": 300, "unit": "g", "price": 150, "stock": 0, "contains": []}
  ],
  "orders": [
    {"id": "ann", "lines": [{"sku": "greek-500"}]},
    {"id": "bo", "exclude": ["nuts"], "lines": [{"sku": "greek-500", "quantity": 2, "picked": [["plain-500"], ["hazelnut-500"]]}]},
    {"id": "cy", "lines": [{"sku": "taco-shells", "tie": "tacos"}, {"sku": "salsa", "tie": "tacos"}]},
    {"id": "di", "lines": [{"sku": "taco-shells", "substitutes": false, "picked": [["taco-shells"]]}]}
  ]
}
