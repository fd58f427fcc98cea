// The shops that scenes run, and competitors' offers for their listings.
import json
import ../../money { Amount }
import ../../product { Gigabytes, Grade }

// A listing, with the phones that it starts with.
pub data Item {
  id: Text,
  grade: Grade,
  list_price: Amount,
  model: Text = "iPhone 13",
  storage_gb: Gigabytes = 128,
  price: Amount? = none,  // where it stands, if that isn't its list price
  costs: List<Amount> = [400],
  follow_stock: Bool? = none,
  raw: List<Text> = [],
}

// In these three, a setting that's none is left out of the file. `raw` has any further members as
// JSON, for tests of mistakes.
pub data Shop {
  items: List<Item>,
  seller: Text = "Us",
  edits: Int = 100,
  per: Duration = 1m,
  settle: Duration? = none,
  follow_stock: Bool? = none,
  pricing: Settings? = none,
  raw: List<Text> = [],
}

pub data Settings {
  undercut: Amount? = none,
  grade_gap: Amount? = none,
  min_stake: Amount? = none,
  end_in_9: Bool? = none,
  raw: List<Text> = [],
}

// ## Two models, with room for five edits a minute

pub const fair = Item { id: "fair", model: "P8", grade: :fair, list_price: 900 }
pub const good = Item { id: "good", model: "P8", grade: :good, list_price: 950, costs: [450] }
pub const best = Item { id: "best", model: "P8", grade: :like_new, list_price: 1000, costs: [420] }
pub const big = Item { ..good, id: "big", storage_gb: 256, list_price: 1100, costs: [500] }
pub const nine = Item { id: "nine", model: "P9", grade: :good, list_price: 1150, costs: [650] }

pub const nine_best = Item {
  ..nine,
  id: "nine-best",
  grade: :like_new,
  list_price: 1200,
  costs: [600],
}

pub const two_models = Shop { items: [fair, good, best, big, nine, nine_best], edits: 5 }

// For generated stories: one of those listings, and a step of price or time.
pub type Shelf = Int where 0 <= it < 6
pub type Level = Int where 0 <= it <= 8

pub fn id_of(shelf: Shelf) -> Text { two_models.items[shelf].id }

// ## Smaller shops. A phone that cost 400 has a floor of 500

pub const item_c = Item { id: "c", grade: :fair, list_price: 900 }
pub const item_b = Item { id: "b", grade: :good, list_price: 950 }
pub const pair = Shop { items: [item_c, item_b] }

pub const dear_c = Item { ..item_c, costs: [760] }
pub fn following_stock(c: Item) -> Shop { Shop { items: [c, item_b], follow_stock: true } }

pub const px7 = Item { id: "px7", model: "Pixel 7", grade: :good, list_price: 1000 }
pub const s22 = Item { ..px7, id: "s22", model: "Galaxy S22" }

pub const nines = Settings { end_in_9: true }

// ## As JSON

// A line of the feed.
pub fn offer(seller: Str, item: Item, price: Amount) -> Text {
  members: List<Text> = [
    `"type":"offer"`,
    "\"seller\":{json.quote(seller)}",
    item.product(),
    "\"price\":{number(price)}",
  ]
  object(members) + "\n"
}

pub fn Shop.file(self) -> Text {
  members: List<Text> = [
    "\"seller\":{json.quote(@seller)}",
    `"terms":{"commission_percent":8,"fixed_fee":10,"min_margin":50}`,
    "\"edit_limit\":\{\"edits\":{@edits},\"per_seconds\":{@per.seconds()}}",
    "\"listings\":[{@items.map(item => item.entry()).join(",")}]",
  ]
  object(
    members
      + optional("settle_seconds", @settle?.seconds())
      + optional("follow_stock", @follow_stock)
      + optional("pricing", @pricing?.entry())
      + @raw
  )
}

fn Item.product(self) -> Text {
  "\"model\":{json.quote(@model)},\"storage_gb\":{@storage_gb},\"grade\":\"{@grade.name}\""
}

fn Item.entry(self) -> Text {
  members: List<Text> = ["\"id\":\"{@id}\"", @product(), "\"list_price\":{number(@list_price)}"]
  object(members + optional("follow_stock", @follow_stock) + @raw)
}

fn Settings.entry(self) -> Text {
  object(
    optional("undercut", @undercut)
      + optional("grade_gap", @grade_gap)
      + optional("min_stake", @min_stake)
      + optional("end_in_9", @end_in_9)
      + @raw
  )
}

fn object(members: [Text]) -> Text { "\{{members.join(",")}}" }

fn optional<T: Shown>(name: Str, value: T?) -> List<Text> {
  if value is some(given) { ["\"{name}\":{given}"] } else { [] }
}

pub fn number(amount: Amount) -> Text { amount.text().without_trailing_zeros() }
