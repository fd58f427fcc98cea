// The seller's purchases and sales, one JSON line each, and the stock that they add up to.
import io
import json { Json }
import ./money { Amount }
import ./product { Name }

// A second purchase of the same serial number replaces the first. That's how a repair's cost, a new
// grade or a return is entered.
data Purchase { serial: Name, listing: Text, cost: Amount }
data Sale { serial: Name, at: Moment }
type Entry = purchase(Purchase) | sale(Sale)

Entry is Json { tag = :member("type") }

pub data BadLine { number: Int, problem: json.Error }

pub BadLine is Shown {
  fn text(self) -> LogLine { "line {@number}: {@problem}" }
}

// What's behind one listing.
pub data Stock {
  cost: Amount,  // of the dearest phone in stock, or if there's none, of the last sale entered
  phones: Size = 0,
  sold_at: List<Moment> = [],  // in order of time
}

const week = 7 * 24h

// How many phones a new price is likely to apply to: one more than sold in the last week, as far as
// the stock goes.
pub fn Stock.phones_at_stake(self, now: Moment) -> Int {
  older = @sold_at.partition_point(at => at <= now - week)
  min(@phones, 1 + @sold_at.size - older)
}

spec fn entry_on(line: [u8]) -> Entry? {
  if not line.trim().is_empty() and json.decode<Entry>(line) returns entry { entry } else { none }
}

// The phone with this serial number, if the last line that mentions it is a purchase.
spec fn unsold_phone(lines: [[u8]], serial: Text) -> Purchase? {
  line = lines.last() else return none
  earlier = unsold_phone(lines[..lines.size - 1], serial)
  match entry_on(line) {
    some(:purchase(phone)) if phone.serial == serial => phone
    some(:sale(sale)) if sale.serial == serial => none
    else => earlier
  }
}

// Whether each listing's cost is at least that of every phone that it could sell.
spec fn covers_every_phone(stocks: Map<Text, Stock>, source: [u8]) -> Bool {
  every serial: Text {
    if unsold_phone(source.parts('\n'), serial) is some(phone) {
      stocks.get(phone.listing) is some(stock) and stock.cost >= phone.cost
    }
  }
}

// Returns the stock of each listing that has a phone, or has sold one.
pub fn read(source: [u8]) -> Map<Text, Stock> {
  claim if succeeds { covers_every_phone(result, source) }

  // No line is skipped, since it may hold a cost.
  claim if succeeds {
    every line in source.parts('\n') { line.trim().is_empty() or entry_on(line) is not none }
  }

  spec lines = source.parts('\n')
  var unsold = Map<Text, Purchase>(), stocks = Map<Text, Stock>(), number = 0
  for line in source.split('\n') {
    invariant 0 <= number <= lines.size and _rest.remaining() == lines[number..]
    invariant every done in lines[..number] { done.trim().is_empty() or entry_on(done) is not none }
    invariant every serial: Text { unsold.get(serial) == unsold_phone(lines[..number], serial) }

    prove line == lines[number] and lines[..number + 1][..number] == lines[..number]
    number += 1
    if line.trim().is_empty() { continue }
    entry = json.decode<Entry>(line) catch problem { fail BadLine { number, problem } }
    prove entry_on(line) == entry
    match entry {
      :purchase(purchase) => unsold[purchase.serial] = purchase
      :sale(sale) => if unsold.swap_remove(sale.serial) is some(phone) {
        edit stock = stocks.get_or_insert(phone.listing, Stock { cost: phone.cost })
        stock.cost = phone.cost
        stock.sold_at.push(sale.at)
      }
    }
  }

  for _, edit stock in stocks { stock.sold_at.sort() }
  add_phones(edit stocks, unsold.values())
  stocks
}

fn add_phones(edit stocks: Map<Text, Stock>, unsold: [Purchase]) {
  claim every phone in unsold {
    stocks.get(phone.listing) is some(stock) and stock.phones > 0 and stock.cost >= phone.cost
  }

  for phone in unsold {
    edit stock = stocks.get_or_insert(phone.listing, Stock { cost: phone.cost })
    stock.cost = if stock.phones == 0 { phone.cost } else { max(stock.cost, phone.cost) }
    stock.phones += 1
  }
}

pub data Rewritten {}

pub Rewritten is Shown {
  fn text(self) -> LogLine {
    "it was rewritten in place. Restore what it began with, rename a new file over it, or restart the repricer"
  }
}

// Everything that has been read from one file, whether or not it made sense. The file is kept open
// so that a new one can't be given its inode, and be taken for it.
type Seen { file: io.File, stat: io.Stat, source: List<u8> }

pub type Watcher { path: Path, seen: Seen?, last_read: io.Stat? }

pub fn Watcher.new(path: Path) -> Watcher { Watcher { path, seen: none, last_read: none } }

// Returns none if the file hasn't changed since it was last read, and that read didn't fail.
pub fn Watcher.read_if_changed(edit self) -> Map<Text, Stock>? {
  claim if succeeds and result is some(stocks) {
    any Watcher.read_source(_) returned source { covers_every_phone(stocks, source) }
  }

  // The file is skipped only if its size, time and identity are all as they were just before it was
  // last read, and never after a read that failed.
  claim before io.stat(path) { path == (old self).path and Watcher.read_source never called }
  claim if succeeds { last io.stat(_) returned stat and @last_read == stat }
  claim if succeeds and result is none { @last_read is not none and @last_read == old @last_read }
  claim if fails { @last_read is none }
  claim @path == old @path

  last_read = @last_read.take()
  stat = io.stat(@path)
  stocks = if stat is not none and stat == last_read { none } else { read(@read_source()) }
  @last_read = stat
  stocks
}

// Reads the whole file. Fails if it's the same file as before and has lost any of what was read
// from it, since what's there now may be only the start of an export.
fn Watcher.read_source(edit self) -> List<u8> {
  claim before io.open(path) { path == (old self).path }
  claim if succeeds {
    @seen is some(seen)
      and last io.File.stat(_) returned stat
      and last io.File.read_all(_, _) returned source
      and seen.stat == stat
      and seen.source == source
      and result == source
      and if old @seen is some(before) and before.stat.is_same_file(stat) {
        source.starts_with(before.source)
      }
  }

  claim if fails {
    @seen?.source == (old @seen)?.source and @seen?.stat == (old @seen)?.stat
  }

  file = io.open(@path)
  stat = file.stat()
  source = file.read_all()
  if @seen is some(seen) and seen.stat.is_same_file(stat) and not source.starts_with(seen.source) {
    fail Rewritten {}
  }

  @seen = Seen { file, stat, source }
  source
}
