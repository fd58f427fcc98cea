const terms = Terms { commission_percent: 8, fixed_fee: 10, min_margin: 50 }
const start = Moment.epoch()
const good = Product("Pixel 8", 128, :good)

fn board_of(fair_price: Amount, good_price: Amount) -> Board {
  var board = Board()
  board.observe("fair", Product("Pixel 8", 128, :fair), :on_sale(fair_price), start)
  board.observe("good", good, :on_sale(good_price), start)
  board.observe("other", Product("Pixel 9", 128, :fair), :on_sale(5000), start)
  board
}

fn Board.allows(edit self, listing: Str, price: Amount) -> Bool {
  @begin_edit(listing, :on_sale(price), 400, terms) is not none
}

test "a price one grosz under the floor is refused" {
  var board = board_of(900, 1000)
  expect not board.allows("fair", 499.99)
  expect board.allows("fair", 500)
}

test "a cut waits until the worse grade's cut is confirmed" {
  var board = board_of(900, 1000)
  expect not board.allows("good", 850)
  expect board.allows("fair", 800)
  expect not board.allows("good", 850) and not board.allows("fair", 700)
  board.end_edit("fair", :applied, start)
  expect board.allows("good", 850)
}

test "two edits that are each safe can't cross" {
  var board = board_of(900, 1000)
  expect board.allows("fair", 980)
  expect not board.allows("good", 950)
  board.end_edit("fair", :not_applied, start)
  expect board.allows("good", 950)
}

test "an edit can't leave its listing out of order, even if it was before" {
  var board = board_of(1200, 1000)
  expect not board.allows("fair", 1100) and not board.allows("good", 1100)
  expect board.allows("fair", 1000)
}

test "both prices count until a lost edit can no longer take effect" {
  var board = board_of(900, 1000)
  expect board.allows("good", 920)
  board.end_edit("good", :unknown(until: start + 30s), start)
  board.observe("good", good, :on_sale(1000), start + 30s)
  expect not board.allows("fair", 950)
  board.observe("good", good, :on_sale(1000), start + 31s)
  expect board.allows("fair", 950)
}

test "a reading that an edit overtook is ignored" {
  var board = board_of(900, 1000)
  expect board.allows("good", 920)
  board.observe("good", good, none, start + 1s)
  board.end_edit("good", :applied, start + 2s)
  board.observe("good", good, :on_sale(1000), start + 2s)
  expect board.slots["good"].confirmed == :on_sale(920)
}

test "a listing that has left the marketplace is neither edited nor in the way" {
  var board = board_of(900, 1000)
  board.observe("good", good, none, start + 1s)
  expect not board.allows("good", 1000) and board.allows("fair", 1100)
}

test "a lost edit still counts after its listing's price was unknown" {
  var board = board_of(900, 1000)
  expect board.allows("good", 920)
  board.end_edit("good", :unknown(until: start + 30s), start)
  board.observe_unpriced("good", good)
  expect not board.allows("fair", 800) and board.allows("other", 800)
  board.observe("good", good, :on_sale(1000), start + 10s)
  expect not board.allows("fair", 950) and board.allows("fair", 800)
}

test "a change by hand isn't overlooked because the listing has a lost edit" {
  var board = board_of(700, 1000)
  expect board.allows("fair", 720)
  board.end_edit("fair", :unknown(until: start + 5m), start)
  for at in [10s, 5m + 1s] {
    board.observe("fair", Product("Pixel 8", 128, :fair), :on_sale(900), start + at)
    expect not board.allows("good", 800)
  }

  expect board.allows("good", 900)
}

test "a listing is in the way until it's known to be off sale" {
  var board = board_of(900, 1000)
  expect board.begin_edit("fair", :off_sale, none, terms) is not none
  expect not board.allows("good", 800)
  outcome: Outcome = each(:applied, :not_applied, :unknown(until: start + 30s))
  board.end_edit("fair", outcome, start)
  expect board.allows("good", 800) == (outcome is :applied)
}

test "a listing comes back only over its floor and in order, and counts from when that's sent" {
  var board = board_of(900, 1000)
  board.observe("fair", Product("Pixel 8", 128, :fair), :off_sale, start + 1s)
  expect board.begin_edit("fair", :on_sale(950), none, terms) is none
  expect not board.allows("fair", 499.99) and not board.allows("fair", 1000.01)
  expect board.allows("fair", 950) and not board.allows("good", 940)
  outcome: Outcome = each(:applied, :not_applied, :unknown(until: start + 30s))
  board.end_edit("fair", outcome, start + 1s)
  expect board.allows("good", 940) == (outcome is :not_applied)
}

test "a listing that's hidden by hand after a lost edit doesn't hold up its model" {
  var board = board_of(900, 1000)
  expect board.allows("good", 920)
  board.end_edit("good", :unknown(until: start + 30s), start)
  board.observe("good", good, :off_sale, start + 10s)
  expect board.allows("fair", 800)
}
