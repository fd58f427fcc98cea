// The seller's purchases and sales, one JSON line each, and the stock that they add up to.
import io
import json { Json }
import ./money { Amount }
import ./product { Name }

// A second purchase of the same serial number replaces the first. That's how a repair's cost, a new
// grade or a return is entered.
data Purchase { serial: Name, listing: Text, cost: Amount }
data Sale { serial: Name, at: Moment }
type Entry = purchase(Purchase) | sale(Sale)

Entry is Json { tag = :member("type") }

pub data BadLine { number: Int, problem: json.Error }

pub BadLine is Shown {
  fn text(self) -> LogLine { "line {@number}: {@problem}" }
}

// What's behind one listing.
pub data Stock {
  cost: Amount,  // of the dearest phone in stock, or if there's none, of the last one sold
  phones: Int = 0,
  sold_at: List<Moment> = [],  // in order of time
}

const week = 7 * 24h

// How many phones a new price is likely to apply to: one more than sold in the last week, as far as
// the stock goes.
pub fn Stock.phones_at_stake(self, now: Moment) -> Int {
  older = @sold_at.partition_point(at => at <= now - week)
  min(@phones, 1 + @sold_at.size - older)
}

// Returns the stock of each listing that has a phone, or has sold one.
pub fn read(source: [u8]) -> Map<Text, Stock> {
  var unsold = Map<Text, Purchase>(), stocks = Map<Text, Stock>(), number = 0
  for line in source.split('\n') {
    number += 1
    if line.trim().is_empty() { continue }
    entry = json.decode<Entry>(line) catch problem { fail BadLine { number, problem } }
    match entry {
      :purchase(purchase) => unsold[purchase.serial] = purchase
      :sale(sale) => if unsold.swap_remove(sale.serial) is some(phone) {
        edit stock = stocks.get_or_insert(phone.listing, Stock { cost: phone.cost })
        stock.cost = phone.cost
        stock.sold_at.push(sale.at)
      }
    }
  }

  for _, edit stock in stocks { stock.sold_at.sort() }
  add_phones(edit stocks, unsold.values())
  stocks
}

fn add_phones(edit stocks: Map<Text, Stock>, unsold: [Purchase]) {
  for phone in unsold {
    edit stock = stocks.get_or_insert(phone.listing, Stock { cost: phone.cost })
    stock.cost = if stock.phones == 0 { phone.cost } else { max(stock.cost, phone.cost) }
    stock.phones += 1
  }
}

pub type Watcher { path: Path, last_read: io.Stat? }

pub fn Watcher.new(path: Path) -> Watcher { Watcher { path, last_read: none } }

// Returns none if the file hasn't changed since it was last read without a failure. It's read
// whole, so that a correction to an old line counts too.
pub fn Watcher.read_if_changed(edit self) -> Map<Text, Stock>? {
  stat = io.stat(@path)
  if stat is not none and stat == @last_read { return none }
  stocks = read(io.read(@path))
  @last_read = stat
  stocks
}
