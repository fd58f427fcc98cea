import system { FakeDisk }

with Fs, Disk, FileInfo, FileControl = FakeDisk.new()

fn bought(serial: Str, listing: Str, cost: Int) -> Text {
  "\{\"type\":\"purchase\",\"serial\":\"{serial}\",\"listing\":\"{listing}\",\"cost\":{cost}}\n"
}

fn sold(serial: Str, at: Moment = Moment.epoch()) -> Text {
  "\{\"type\":\"sale\",\"serial\":\"{serial}\",\"at\":\"{at}\"}\n"
}

test "the dearest phone in stock sets the cost" {
  two = bought("1", "a", 900) + bought("2", "a", 700)
  expect read(two)["a"] == Stock { cost: 900, phones: 2 }
  expect read(two + sold("2"))["a"].cost == 900
  expect read(two + sold("1"))["a"].cost == 700
  expect read(two + sold("2") + sold("1"))["a"].cost == 900
}

test "a line that's repeated counts once" {
  stock = read(bought("1", "a", 9).repeat(2) + bought("2", "a", 9) + sold("2").repeat(2))["a"]
  expect stock.phones == 1 and stock.sold_at.size == 1
}

test "a repair can raise a phone's cost and move it to a better listing" {
  expect read(bought("1", "a", 700) + bought("1", "b", 850))
    == Map.of_pairs([("b", Stock { cost: 850, phones: 1 })])
}

test "a line that can't be read spoils the whole ledger, since it may hold a cost" {
  line = each(bought("2", "a", -5), `{"type":"purchase","serial":"2","listing":"a","co`, "[]")
  expect read(bought("1", "a", 700) + "\r\n" + line) fails BadLine { number: 3, .. }
}

test "the last week's sales say how many phones are at stake" {
  now = Moment.epoch() + 1000h
  var source = ""
  for serial in 0..7 { source += bought("{serial}", "a", 700) }
  expect read(source)["a"].phones_at_stake(now) == 1

  source += sold("0", now - 1h) + sold("1", now - week) + sold("2", now - 167h)
  expect read(source)["a"].phones_at_stake(now) == 3

  source += sold("3", now) + sold("4", now)
  expect read(source)["a"].phones_at_stake(now) == 2
}

type Serial = Int where 0 <= it < 4
type Step = buy(Serial, Bool, u8) | sell(Serial)

test "a listing's cost covers every phone that it could sell" (steps: List<Step>) {
  var source = "", shelf = List<(Int, Text, Int)>()
  for step in steps {
    match step {
      :buy(serial, is_a, cost) => {
        listing = if is_a { "a" } else { "b" }
        source += bought("{serial}", listing, cost)
        shelf.retain(phone => phone.0 != serial)
        shelf.push((serial, listing, cost))
      }
      :sell(serial) => {
        source += sold("{serial}")
        shelf.retain(phone => phone.0 != serial)
      }
    }
  }

  stocks = read(source)
  for listing in ["a", "b"] {
    costs = shelf.filter(phone => phone.1 == listing).map(phone => phone.2)
    expect (stocks.get(listing)?.phones else 0) == costs.size
    if costs.max() is some(dearest) { expect stocks[listing].cost.units == dearest * 100 }
  }
}

fn Watcher.new_cost(edit self) -> Amount? { (try @read_if_changed())["a"].cost }

test "a cost that's corrected by a rename is seen, even with the same size and time" {
  io.save("ledger", bought("1", "a", 400))
  io.save("corrected", bought("1", "a", 900))
  expect io.stat("ledger")?.modified == io.stat("corrected")?.modified

  var watcher = Watcher("ledger")
  expect watcher.new_cost() == 400 and watcher.new_cost() is none
  io.rename("corrected", "ledger")
  expect watcher.new_cost() == 900 and watcher.new_cost() is none
}

test "a cost that's changed in place is seen by its time, and putting that back doesn't hide it" {
  io.save("ledger", bought("1", "a", 400))
  var watcher = Watcher("ledger")
  expect watcher.new_cost() == 400

  for step in [1_000_000_000, -1_000_000_000] {
    Fs.time += step
    io.open_to_write("ledger").write_at(0, bought("1", "a", 900))
    expect watcher.new_cost() fails Rewritten {}
  }
}

test "a ledger that's damaged or missing fails every time, until it's mended" {
  io.save("ledger", bought("1", "a", 400))
  var watcher = Watcher("ledger")
  expect watcher.new_cost() == 400

  io.save("ledger", "oops")
  for _ in 0..2 { expect watcher.new_cost() fails BadLine { .. } }
  io.remove("ledger")
  for _ in 0..2 {
    expect watcher.new_cost() fails io.Error { reason: :missing, .. }
  }

  io.save("ledger", bought("1", "a", 900))
  expect watcher.new_cost() == 900
}

type Quarters = Int where 0 <= it <= 4

type Change =
  | append(Serial, u8)
  | append_half
  | cut_to(Quarters)  // of the lines that it has
  | overwrite(Serial, u8)
  | restore
  | rename_over(Serial, u8)

fn write_in_place(text: Str) {
  Fs.time += 1_000_000_000
  file = io.open_to_write("ledger")
  file.resize(0)
  file.add(text)
}

test "there are costs just when the file is whole, and has lost nothing that was read from it" (
  story: List<(Change, Bool)>,
) {
  var text = bought("0", "a", 40) + bought("1", "a", 85), already_read = copy text
  io.save("ledger", text)
  var watcher = Watcher("ledger"), held = watcher.read_if_changed()
  for (change, is_looked_at) in story {
    lines = text.lines().map(line => "{line}\n")
    text = match change {
      :append(serial, cost) => text + bought("{serial}", "a", cost)
      :append_half => text + `{"torn`
      :cut_to(quarters) => lines.first_items(lines.size * quarters / 4).join("")
      :overwrite(serial, cost) | :rename_over(serial, cost) => bought("{serial}", "a", cost)
      :restore => already_read
    }

    if change is :rename_over(_, _) {
      io.save("ledger", text)
      already_read = ""
    } else {
      write_in_place(text)
    }

    if not is_looked_at { continue }
    is_whole = text.starts_with(already_read) and not text.contains("torn")
    if text.starts_with(already_read) { already_read = text }
    held = (watcher.read_if_changed() else held) catch _ { none }
    expect (held is not none) == is_whole
    if is_whole { expect held == read(text) }
  }
}
