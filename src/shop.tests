const valid = """
  \{"seller": "Us", "terms": \{"commission_percent": 8.5, "fixed_fee": 10, "min_margin": 50},
   "edit_limit": \{"edits": 20, "per_seconds": 60}, "pricing": \{"undercut": 0.01},
   "listings": [
    \{"id": "a", "model": "Pixel 8", "storage_gb": 128, "grade": "good", "list_price": 1500},
    \{"id": "b", "model": "pixel 8", "storage_gb": 128, "grade": "fair", "list_price": 1399.99}]}
  """

test "a shop file is read" {
  shop = parse(valid)
  expect shop.terms == Terms { commission_percent: 8.5, fixed_fee: 10, min_margin: 50 }
  expect shop.edit_limit == Limit { edits: 20, per_seconds: 1m }
  expect shop.pricing == targets.Rules { undercut: 0.01 }
  expect shop.listings[1].list_price == 1399.99
  expect shop.listings[1].product().is_below(shop.listings[0].product())
}

test "listings can't share an id or a product" {
  expect parse(valid.replace(`"b"`, `"a"`)) fails Clash.same_id("a")
  expect parse(valid.replace("fair", "good")) fails Clash.same_product("a", "b")
}

test "a listing's model is matched whatever its case and surrounding spaces" {
  shop = parse(valid.replace("Pixel 8", " ŻUBR 8 ").replace("pixel 8", "żubr 8"))
  expect shop.listings[1].product().is_below(shop.listings[0].product())
}

test "a mistake in the shop file is refused" {
  (right, wrong) = each(
    ("8.5", "100"),
    ("1399.99", "1399.999"),
    ("1500", "-1"),
    ("60", "0"),
    (`"b"`, `".."`),
    ("fair", "shiny"),
    ("min_margin", "minimum_margin"),
  )
  expect parse(valid.replace(right, wrong)) fails json.Error { .. }
}
