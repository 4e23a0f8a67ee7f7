{"closing_stock": []}
