// The seller's side of a scene: its files and books, and the machine that runs the real main.
import io
import json { Json }
import unix { FakeProcess }
import server/scenarios {
  Checkpoint, HostProcess, Peers, main_host, move_clock, peer_address, power_loss, read_file,
  start_command, wait, write_file,
}
import ../../main
import ../../money { Amount, Zloty }
import ./market { Market, Phone, Priced }
import ./shops { Item, Shop, number }

with scenarios, Peers = Market {}

// ## The seller's files

pub fn purchase(phone: Phone) -> Text {
  Phone { serial, listing, cost } = phone
  "\{\"type\":\"purchase\",\"serial\":\"{serial}\",\"listing\":\"{listing}\",\"cost\":{number(cost)}}\n"
}

pub fn ledger_file() -> Text { read_file("ledger.jsonl") else panic("the ledger is there") }

fn new_phone(listing: Str, cost: Amount) -> Phone {
  Peers.next_serial += 1
  Phone { serial: Peers.next_serial, listing, cost }
}

pub fn buy(listing: Str, cost: Amount) { enter_purchase(new_phone(listing, cost)) }

pub fn enter_purchase(phone: Phone) {
  change_books(() => {
    Peers.shelf.push(phone)
    write_file("ledger.jsonl", ledger_file() + purchase(phone))
  })
}

pub fn replace_ledger(text: Str) {
  main_host().run_function(() => io.save("ledger.jsonl", text) catch e { panic("{e}") })
}

// Sells the listing's newest phone, if it has one.
pub fn sell(listing: Str, date: Str = "2027-03-01") {
  phone = Peers.shelf.last_where(one => one.listing == listing) else return
  change_books(() => {
    Peers.shelf.retain(one => one != phone)
    Peers.last_sold[listing] = phone.cost
    sale = "\{\"type\":\"sale\",\"serial\":\"{phone.serial}\",\"at\":\"{date}T09:00:00Z\"}\n"
    write_file("ledger.jsonl", ledger_file() + sale)
  })
}

// Changes the cost of the listing's newest phone, by renaming a new ledger over the old.
pub fn correct(listing: Str, cost: Amount) {
  at = Peers.shelf.find_last_where(one => one.listing == listing) else return
  wrong = purchase(Peers.shelf[at])
  change_books(() => {
    Peers.shelf[at].cost = cost
    replace_ledger(ledger_file().replace(wrong, purchase(Peers.shelf[at])))
  })
}

pub fn log_file() -> Text { read_file("data/log.jsonl") else "" }

// ## Checks of every edit that was sent, even one that the marketplace never acted on

pub data Sent { id: Text, action: Text, price: Zloty? }

pub fn sent_edits() -> List<Sent> {
  Checkpoint {}.outgoing_calls("POST").map(call => {
    [_, _, id, rest, ..] = call.text.split('/').list() else panic("an edit names its listing")
    Sent { id, action: rest.cut(' ').0, price: json.try_decode<Priced>(call.body)?.price }
  })
}

pub fn sent_prices() -> List<Priced> {
  sent_edits().filter_map(sent => Priced { id: sent.id, price: try sent.price })
}

pub data Books { costs: Map<Text, Amount>, in_stock: Set<Text> }

pub fn books() -> Books {
  var costs = Peers.last_sold
  for listing, phones in Peers.shelf.group_by(phone => phone.listing) {
    costs[listing] = phones.map(phone => phone.cost).max() else panic("a group has a phone")
  }

  Books { costs, in_stock: Set.of(Peers.shelf.map(phone => phone.listing)) }
}

pub fn is_profitable(price: Zloty, cost: Amount) -> Bool {
  price.units * 92 >= (cost + 10 + 50).units * 100
}

fn Books.allow(self, sent: Sent) -> Bool {
  if sent.action == "hide" { return not @in_stock.has(sent.id) }
  if sent.action == "show" and not @in_stock.has(sent.id) { return false }
  sent.price is some(price) and @costs.get(sent.id) is some(cost) and is_profitable(price, cost)
}

// Checks the edits that were sent since the last check.
fn expect_edits_went_by(versions: [Books]) {
  sent = sent_edits()
  for one in sent[Peers.checked_calls..] {
    expect versions.any(version => version.allow(one))
    if Peers.wants_nines and one.price is some(price) { expect "{price}".ends_with("9.00") }
  }

  Peers.checked_calls = sent.size
}

// An edit that's already on its way gets a tenth of a second to leave, and may go by either
// version.
fn change_books(change: fn()) {
  before = books()
  expect_edits_went_by([before])
  change()
  wait(100ms)
  expect_edits_went_by([before, books()])
}

data Logged is Json { listing: Text, to: Zloty?, reason: Text }

// Each call needs a line of its own.
fn expect_every_edit_was_logged() {
  var logged = log_file().lines().filter_map(line => json.try_decode<Logged>(line))
  for sent in sent_edits() {
    found = logged.find_where(line => line.listing == sent.id and line.to == sent.price)
    expect found is some(at) and not logged[at].reason.is_empty()
    if found is some(at) { _ = logged.remove(at) }
  }
}

// ## Running it

pub const arguments = "--shop shop.json --ledger ledger.jsonl --data data"

// The simulated machine's uptime never starts again, so this gives main one that does.
pub fn main_since_boot() -> u8 {
  with Process = FakeProcess { time_asleep: -Peers.booted_at } { main.main() }
}

pub fn with_shop(shop: Shop, story: fn()) { with_program(main.main, shop, story) }

// Runs the story with this shop in the seller's files and on the marketplace, and then checks every
// edit that was sent.
pub fn with_program(program: concurrent fn() -> u8, shop: Shop, story: fn()) {
  open_market(shop)
  settings: [Str] = ["MARKETPLACE_URL={peer_address("market")}", "MARKETPLACE_TOKEN=placeholder"]
  (shop_file, purchases) = (shop.file(), Peers.shelf.map(phone => purchase(phone)).join(""))
  files: [(Str, [u8])] = [("shop.json", shop_file), ("ledger.jsonl", purchases)]
  scenarios.run(program, autostart: false, settings: settings, files: files, () => {
    story()
    expect_edits_went_by([books()])
    expect_every_edit_was_logged()
  })
}

fn open_market(shop: Shop) {
  Peers.allowed_edits = shop.edits
  Peers.period = shop.per
  Peers.wants_nines = shop.pricing?.end_in_9 == true
  for item in shop.items {
    Peers.prices[item.id] = item.price else item.list_price
    for better in shop.items {
      if is_no_better(item, better) { Peers.order.push((item.id, better.id)) }
    }

    for cost in item.costs { Peers.shelf.push(new_phone(item.id, cost)) }
  }
}

fn is_no_better(one: Item, other: Item) -> Bool {
  one.model == other.model
    and one.storage_gb <= other.storage_gb
    and Int(one.grade) <= Int(other.grade)
}

// Gives the next run other settings. The marketplace and the ledger stay as they are.
pub fn change_settings(shop: Shop) {
  expect_edits_went_by([books()])
  Peers.wants_nines = shop.pricing?.end_in_9 == true
  write_file("shop.json", shop.file())
}

pub fn warmed_up() -> HostProcess {
  process = start_command(arguments)
  wait(31s)
  process
}

pub fn finish(process: HostProcess) -> Int? {
  process.close_input()
  process.wait_for_exit(10m)
}

pub fn switch_off_for(time: Duration) {
  power_loss()
  wait(time)
  Peers.booted_at = Duration.from_ms(scenarios.now())
}

pub fn move_date(by: Duration) {
  move_clock(by)
  Peers.date_error += by
}
