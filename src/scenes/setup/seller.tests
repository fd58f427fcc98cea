// The seller's side of a scene: its files and books, and the machine that runs the real main.
import io
import json { Json }
import unix { FakeProcess }
import server/scenarios {
  Checkpoint, HostProcess, Peers, main_host, move_clock, peer_address, power_loss, read_file,
  start_command, wait, write_file,
}
import ../../budget { Count, Limit, Period }
import ../../main
import ../../money { Amount, Zloty }
import ../../product { Gigabytes, Grade }
import ./market { Market, Phone, Priced, opening_phones }

with scenarios, Peers = Market {}

// ## The seller's files

pub const shop_file = """
  \{"seller": "Us", "terms": \{"commission_percent": 8, "fixed_fee": 10, "min_margin": 50},
   "edit_limit": \{"edits": 5, "per_seconds": 60},
   "listings": [
    \{"id": "fair", "model": "P8", "storage_gb": 128, "grade": "fair", "list_price": 900},
    \{"id": "good", "model": "P8", "storage_gb": 128, "grade": "good", "list_price": 950},
    \{"id": "best", "model": "P8", "storage_gb": 128, "grade": "like_new", "list_price": 1000},
    \{"id": "big", "model": "P8", "storage_gb": 256, "grade": "good", "list_price": 1100},
    \{"id": "nine", "model": "P9", "storage_gb": 128, "grade": "good", "list_price": 1150},
    \{"id": "nine-best", "model": "P9", "storage_gb": 128, "grade": "like_new", "list_price": 1200}]}
  """

pub fn purchase(phone: Phone) -> Text {
  Phone { serial, listing, cost } = phone
  "\{\"type\":\"purchase\",\"serial\":\"{serial}\",\"listing\":\"{listing}\",\"cost\":{cost}}\n"
}

pub fn opening_ledger() -> Text { opening_phones.map(phone => purchase(phone)).join("") }
pub fn ledger_file() -> Text { read_file("ledger.jsonl") else panic("the ledger is there") }

pub fn buy(listing: Str, cost: Int) {
  phone = Phone { serial: Peers.next_serial, listing, cost }
  Peers.next_serial += 1
  enter_purchase(phone)
}

pub fn enter_purchase(phone: Phone) {
  change_books(() => {
    Peers.shelf.push(phone)
    write_file("ledger.jsonl", ledger_file() + purchase(phone))
  })
}

pub fn replace_ledger(text: Str) {
  main_host().run_function(() => io.save("ledger.jsonl", text) catch e { panic("{e}") })
}

// Sells the listing's newest phone, if it has one.
pub fn sell(listing: Str, date: Str = "2027-03-01") {
  phone = Peers.shelf.last_where(one => one.listing == listing) else return
  change_books(() => {
    Peers.shelf.retain(one => one != phone)
    Peers.last_sold[listing] = phone.cost
    sale = "\{\"type\":\"sale\",\"serial\":\"{phone.serial}\",\"at\":\"{date}T09:00:00Z\"}\n"
    write_file("ledger.jsonl", ledger_file() + sale)
  })
}

// Changes the cost of the listing's newest phone, by renaming a new ledger over the old.
pub fn correct(listing: Str, cost: Int) {
  at = Peers.shelf.find_last_where(one => one.listing == listing) else return
  wrong = purchase(Peers.shelf[at])
  change_books(() => {
    Peers.shelf[at].cost = cost
    replace_ledger(ledger_file().replace(wrong, purchase(Peers.shelf[at])))
  })
}

pub fn offer(
  seller: Str,
  grade: Str,
  price: Int,
  storage_gb: Int = 128,
  model: Str = "P8",
) -> Text {
  product = "\"model\":\"{model}\",\"storage_gb\":{storage_gb},\"grade\":\"{grade}\""
  "\{\"type\":\"offer\",\"seller\":\"{seller}\",{product},\"price\":{price}}\n"
}

pub fn log_file() -> Text { read_file("data/log.jsonl") else "" }

// ## Checks of every edit that was sent, even one that the marketplace never acted on

pub data Sent { id: Text, action: Text, price: Zloty? }

pub fn sent_edits() -> List<Sent> {
  Checkpoint {}.outgoing_calls("POST").map(call => {
    [_, _, id, rest, ..] = call.text.split('/').list() else panic("an edit names its listing")
    Sent { id, action: rest.cut(' ').0, price: json.try_decode<Priced>(call.body)?.price }
  })
}

pub fn sent_prices() -> List<Priced> {
  sent_edits().filter_map(sent => Priced { id: sent.id, price: try sent.price })
}

pub data Books { costs: Map<Text, Int>, in_stock: Set<Text> }

pub fn books() -> Books {
  var costs = Peers.last_sold
  for listing, phones in Peers.shelf.group_by(phone => phone.listing) {
    costs[listing] = phones.map(phone => phone.cost).max() else panic("a group has a phone")
  }

  Books { costs, in_stock: Set.of(Peers.shelf.map(phone => phone.listing)) }
}

pub fn is_profitable(price: Zloty, cost: Int) -> Bool {
  price.units * 92 >= (cost + 10 + 50) * 100 * 100
}

pub fn Books.allow(self, sent: Sent) -> Bool {
  if sent.action == "hide" { return not @in_stock.has(sent.id) }
  if sent.action == "show" and not @in_stock.has(sent.id) { return false }
  sent.price is some(price) and @costs.get(sent.id) is some(cost) and is_profitable(price, cost)
}

// Checks the edits that were sent since the last check.
fn expect_edits_went_by(versions: [Books]) {
  sent = sent_edits()
  for one in sent[Peers.checked_calls..] {
    expect versions.any(version => version.allow(one))
    if Peers.wants_nines and one.price is some(price) { expect "{price}".ends_with("9.00") }
  }

  Peers.checked_calls = sent.size
}

// An edit that's already on its way gets a tenth of a second to leave, and may go by either
// version.
fn change_books(change: fn()) {
  before = books()
  expect_edits_went_by([before])
  change()
  wait(100ms)
  expect_edits_went_by([before, books()])
}

data Logged is Json { listing: Text, to: Zloty?, reason: Text }

// Each call needs a line of its own.
fn expect_every_edit_was_logged() {
  var logged = log_file().lines().filter_map(line => json.try_decode<Logged>(line))
  for sent in sent_edits() {
    found = logged.find_where(line => line.listing == sent.id and line.to == sent.price)
    expect found is some(at) and not logged[at].reason.is_empty()
    if found is some(at) { _ = logged.remove(at) }
  }
}

// ## Running it

pub const arguments = "--shop shop.json --ledger ledger.jsonl --data data"

// The simulated machine's uptime never starts again, so this gives main one that does.
pub fn main_since_boot() -> u8 {
  with Process = FakeProcess { time_asleep: -Peers.booted_at } { main.main() }
}

pub fn with_shop(story: fn()) { with_program(main.main, story) }

pub fn with_program(program: concurrent fn() -> u8, story: fn()) {
  settings: [Str] = ["MARKETPLACE_URL={peer_address("market")}", "MARKETPLACE_TOKEN=placeholder"]
  purchases = opening_ledger()
  files: [(Str, [u8])] = [("shop.json", shop_file), ("ledger.jsonl", purchases)]
  scenarios.run(program, autostart: false, settings: settings, files: files, () => {
    story()
    expect_edits_went_by([books()])
    expect_every_edit_was_logged()
  })
}

// A listing of a shop that a test sets up for itself.
pub data Item {
  id: Text,
  grade: Grade,
  list_price: Amount,
  model: Text = "iPhone 13",
  storage_gb: Gigabytes = 128,
  price: Amount? = none,  // where it stands, if that isn't its list price
  costs: List<Int> = [400],
  follow_stock: Bool? = none,
}

pub fn Item.entry(self) -> Text {
  product = "\"model\":\"{@model}\",\"storage_gb\":{@storage_gb},\"grade\":\"{@grade.name}\""
  setting = if @follow_stock is some(own) { ",\"follow_stock\":{own}" } else { "" }
  "\{\"id\":\"{@id}\",{product},\"list_price\":{@list_price}{setting}}"
}

pub fn Item.is_no_better_than(self, other: Item) -> Bool {
  @model == other.model and @storage_gb <= other.storage_gb and Int(@grade) <= Int(other.grade)
}

// Replaces the usual shop, in the seller's files and on the marketplace.
pub fn set_up_shop(items: [Item], edits: Count = 100, per: Period = 1m, settle: Period = 30s) {
  Peers.limit = Limit { edits, per_seconds: per }
  Peers.prices = Map.of(items, item => (item.id, Zloty(item.price else item.list_price)))
  Peers.order = items.flat_map(worse => {
    items.filter(better => worse.is_no_better_than(better)).map(better => (worse.id, better.id))
  })

  Peers.shelf.clear()
  for item in items {
    for cost in item.costs {
      Peers.shelf.push(Phone { serial: Peers.shelf.size + 1, listing: item.id, cost })
    }
  }

  Peers.next_serial = Peers.shelf.size + 1
  write_file("ledger.jsonl", Peers.shelf.map(phone => purchase(phone)).join(""))

  terms = `"terms": {"commission_percent": 8, "fixed_fee": 10, "min_margin": 50}`
  timing = "\"edit_limit\": {json.encode(Peers.limit)}, \"settle_seconds\": {settle.seconds()}"
  listings = items.map(item => item.entry()).join(", ")
  write_file("shop.json", "\{\"seller\": \"Us\", {terms}, {timing}, \"listings\": [{listings}]}")
}

pub fn follow_stock() {
  shop = read_file("shop.json") else panic("the shop file is there")
  write_file("shop.json", shop.replace(`"listings"`, `"follow_stock": true, "listings"`))
}

pub fn set_pricing(settings: Str) {
  shop = read_file("shop.json") else panic("the shop file is there")
  write_file("shop.json", shop.replace(`"listings"`, "\"pricing\": \{{settings}}, \"listings\""))
}

pub fn warmed_up() -> HostProcess {
  process = start_command(arguments)
  wait(31s)
  process
}

pub fn finish(process: HostProcess) -> Int? {
  process.close_input()
  process.wait_for_exit(10m)
}

pub fn rename_seller(from: Str, to: Str) {
  shop = read_file("shop.json") else panic("the shop file is there")
  write_file("shop.json", shop.replace("\"seller\": \"{from}\"", "\"seller\": \"{to}\""))
}

pub const item_c = Item { id: "c", grade: :fair, list_price: 900, costs: [] }
pub const item_b = Item { id: "b", grade: :good, list_price: 950, costs: [450] }

pub fn offer_for_b(price: Int) -> Text { offer("Ann", "good", price, model: "iPhone 13") }

// `more` is any other settings under `pricing`, each after a comma.
pub fn end_in_9(more: Str = "") {
  Peers.wants_nines = true
  set_pricing("\"end_in_9\": true{more}")
}

pub fn set_up_pair(b_price: Amount = 950) {
  set_up_shop([Item { ..item_c, costs: [400] }, Item { ..item_b, costs: [400], price: b_price }])
}

pub fn offer_from_r(price: Str) -> Text {
  offer("r", "good", 0, model: "iPhone 13").replace(":0}", ":{price}}")
}

pub fn switch_off_for(time: Duration) {
  power_loss()
  wait(time)
  Peers.booted_at = Duration.from_ms(scenarios.now())
}

pub fn move_date(by: Duration) {
  move_clock(by)
  Peers.date_error += by
}
