const valid = """
  \{"seller": "Us", "terms": \{"commission_percent": 8.5, "fixed_fee": 10, "min_margin": 50},
   "edit_limit": \{"edits": 20, "per_seconds": 60}, "pricing": \{"undercut": 0.01},
   "listings": [
    \{"id": "a", "model": "Pixel 8", "storage_gb": 128, "grade": "good", "list_price": 1500},
    \{"id": "b", "model": "pixel 8", "storage_gb": 128, "grade": "fair", "list_price": 1399.99}]}
  """

test "a shop file is read" {
  shop = parse(valid)
  expect shop.terms == Terms { commission_percent: 8.5, fixed_fee: 10, min_margin: 50 }
  expect shop.edit_limit == Limit { edits: 20, per_seconds: 1m }
  expect shop.pricing == Pricing { undercut: 0.01 }
  expect shop.listings[1].list_price == 1399.99
  expect shop.listings[1].product().is_below(shop.listings[0].product())
}

test "listings can't share an id or a product" {
  expect parse(valid.replace(`"b"`, `"a"`)) fails Clash.same_id("a")
  expect parse(valid.replace("fair", "good")) fails Clash.same_product("a", "b")
}

test "a listing's model is matched whatever its case and surrounding spaces" {
  shop = parse(valid.replace("Pixel 8", " ŻUBR 8 ").replace("pixel 8", "żubr 8"))
  expect shop.listings[1].product().is_below(shop.listings[0].product())
}

test "a mistake in the shop file is refused" {
  (right, wrong) = each(
    ("8.5", "100"),
    ("1399.99", "1399.999"),
    ("1500", "-1"),
    ("60", "0"),
    (`"b"`, `".."`),
    ("fair", "shiny"),
    ("min_margin", "minimum_margin"),
  )
  expect parse(valid.replace(right, wrong)) fails json.Error { .. }
}

fn with_follow_stock(source: Str, before: Str, value: Str) -> Text {
  if value.is_empty() {
    source
  } else {
    source.replace(before, "\"follow_stock\": {value}, {before}")
  }
}

test "a listing follows stock if it says so, or else if the shop does" {
  (shops, own) = (each("", "true", "false"), each("", "true", "false"))
  shop = parse(with_follow_stock(with_follow_stock(valid, `"seller"`, shops), `"id": "b"`, own))
  expect shop.follows_stock(shop.listings[0]) == (shops == "true")
  expect shop.follows_stock(shop.listings[1]) == (own == "true" or (own == "" and shops == "true"))
}

const spaces: List<Text> = [
  "",
  " ",
  "  ",
  "\t",
  "\u{a0}",
  "\u{2009}",
  "\u{202f}",
  "\u{3000}",
  "\u{200b}",
  "\u{feff}",
]

type Space = Int where 0 <= it < 10
data Spelling { gaps: [Space; 2], is_upper: Bool, is_padded: Bool, is_pro: Bool }

fn Spelling.name(self) -> Text {
  words = if @is_upper { ["ŻUBR", "8", "PRO", "MAX"] } else { ["żubr", "8", "pro", "max"] }
  name =
    words[0] + spaces[@gaps[0]] + words[1] + spaces[@gaps[1]] + words[if @is_pro { 2 } else { 3 }]
  json.quote(if @is_padded { " {name}\u{a0}" } else { name })
}

test "two listings with the same words are kept in order, or else refused" (
  a: Spelling,
  b: Spelling,
) {
  source = valid.replace(`"Pixel 8"`, a.name()).replace(`"pixel 8"`, b.name())
  is_slip = a.is_pro == b.is_pro and a.gaps != b.gaps
  shop = parse(source) catch _ {
    expect is_slip
    return
  }

  expect not is_slip
  expect shop.listings[1].product().is_below(shop.listings[0].product()) == (a.is_pro == b.is_pro)
}
