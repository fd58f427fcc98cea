{
  "seller": "Drugie Życie",
  "terms": {"commission_percent": 8, "fixed_fee": 12.99, "min_margin": 80},
  "edit_limit": {"edits": 20, "per_seconds": 60},
  "listings": [
    {"id": "ip13-128-c", "model": "iPhone 13", "storage_gb": 128, "grade": "fair", "list_price": 1299},
    {"id": "ip13-128-b", "model": "iPhone 13", "storage_gb": 128, "grade": "good", "list_price": 1399},
    {"id": "ip13-128-a", "model": "iPhone 13", "storage_gb": 128, "grade": "like_new", "list_price": 1549},
    {"id": "ip13-256-b", "model": "iPhone 13", "storage_gb": 256, "grade": "good", "list_price": 1599},
    {"id": "s22-128-b", "model": "Galaxy S22", "storage_gb": 128, "grade": "good", "list_price": 999}
  ]
}
