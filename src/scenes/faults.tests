// The rules hold whatever fails. `with_shop` and the fake marketplace check them at every edit.
import io
import server/scenarios {
  HostProcess, Peers, main_host, power_loss, run_command, set_peer, wait, write_file,
}
import ../money { Amount }
import ./setup/market { Market }
import ./setup/seller {
  arguments, books, buy, correct, finish, is_profitable, log_file, sell, warmed_up, with_shop,
}
import ./setup/shops {
  Level, Shelf, Shop, best, dear_c, fair, following_stock, good, id_of, item_b, nine_best, nines,
  offer, two_models,
}

with scenarios, Peers = Market {}

test "the log survives a power cut, even after a run was killed just as its sync failed" {
  with_shop(two_models, () => {
    warmed_up().signal(:kill)

    // This is what that run leaves: a line that reads back, but will never reach the disk.
    write_file("data/log.jsonl", "")
    main_host().edit_disk(disk => disk.syncs_before_failure = 1)
    main_host().run_function(() => {
      var log = io.open_to_write("data/log.jsonl") catch e { panic("{e}") }
      log.add("\{}\n") catch e { panic("{e}") }
      expect log.sync() fails io.Error { .. }
    })

    main_host().edit_disk(disk => disk.syncs_before_failure = none)
    expect run_command(arguments, input: offer("Ann", fair, 801)).exit_code == 0
    power_loss()
    expect log_file().contains("to beat ann at 801.00")
  })
}

test "whatever fails during a cut, the rules hold, and the next run can take it back" {
  with_shop(two_models, () => {
    _ = simulate(() => run_command(arguments, input: offer("Ann", best, 801)))
    expect run_command(arguments, input: offer("Ann", best, 991)).exit_code == 0
    expect Peers.prices.values() == [900, 950, 990, 1100, 1150, 1200]
  })
}

test "whatever fails among a purchase, a refusal and a sale in two models, the rules hold" {
  set_time_limit(120s)
  with_shop(two_models, () => {
    process = warmed_up()
    Peers.refusing.add("nine")
    offers = offer("Ann", good, 801) + offer("Bob", nine_best, 1001)
    simulate(() => {
      buy("good", 906)
      process.type_text(offers)
      wait(3s)
      sell("good")
      wait(3s)
    })

    process.signal(:kill)
    Peers.refusing.clear()
    expect run_command(arguments, input: offers).exit_code == 0
    expect Peers.prices.values() == [780, 800, 1000, 1100, 960, 1000]
  })
}

test "whatever fails while a listing goes off sale and comes back, the rules hold" {
  set_time_limit(120s)
  with_shop(following_stock(dear_c), () => {
    sell("c")
    _ = simulate(() => run_command(arguments, input: offer("Ann", item_b, 700)))
    buy("c", 760)
    _ = simulate(() => run_command(arguments, input: offer("Ann", item_b, 700)))
    expect run_command(arguments, input: offer("Ann", item_b, 700)).exit_code == 0
    expect Peers.hidden.is_empty() and Peers.prices["c"] == 900 and Peers.prices["b"] == 950
  })
}

type Rung = Int where 0 <= it < 4
type Happening = priced(Rung, Level) | pause(Level) | crash

test "the rules hold on a flaky marketplace, among any offers and crashes" (
  story: [Happening; 10],
) {
  set_time_limit(120s)
  with_shop(two_models, () => {
    set_peer("market", :flaky(30))
    var process = warmed_up()
    for happening in story {
      match happening {
        :priced(rung, level) => {
          process.type_text(offer("Ann", two_models.items[rung], Amount(400 + 100 * level)))
          wait(1500ms)
        }
        :pause(level) => wait(5s * level)
        :crash => {
          process.signal(:kill)
          process = warmed_up()
        }
      }
    }

    // The trouble may have left a warning standing, about an old reading or a resting listing.
    set_peer("market", :ok)
    wait(12m)
    expect finish(process) == 0
  })
}

// ## A day's trade

type Trade =
  | offered(Shelf, Level)
  | bought(Shelf, Level)
  | sold(Shelf)
  | corrected(Shelf, Level)
  | refusing(Shelf)
  | unpriced(Shelf)
  | priced_again
  | slow_readings(Level)
  | quiet(Level)
  | killed
  | power_cut

fn play(trade: Trade, edit process: HostProcess) {
  match trade {
    :offered(shelf, level) =>
      process.type_text(offer("Ann", two_models.items[shelf], Amount(500 + 100 * level)))
    :bought(shelf, level) => buy(id_of(shelf), Amount(400 + 100 * level))
    :sold(shelf) => sell(id_of(shelf))
    :corrected(shelf, level) => correct(id_of(shelf), Amount(400 + 100 * level))
    :refusing(shelf) => _ = Peers.refusing.add(id_of(shelf))
    :unpriced(shelf) => _ = Peers.unpriced.add(id_of(shelf))
    :priced_again => Peers.unpriced.clear()
    :slow_readings(level) => Peers.reading_delay_ms = 1000 * level
    :quiet(level) => wait(8s * level)
    :killed | :power_cut => {
      if trade is :killed { process.signal(:kill) } else { power_loss() }
      process = warmed_up()
    }
  }

  wait(400ms)
}

// Once the trouble is over, no phone is left on sale under its floor.
fn end_trouble(process: HostProcess) {
  set_peer("market", :ok, optional: true)
  Peers.refusing.clear()
  Peers.unpriced.clear()
  process.signal(:term)
  expect process.wait_for_exit(1m) == 0
  expect run_command(arguments).exit_code == 0
  for phone in Peers.shelf {
    expect is_profitable(Peers.prices[phone.listing], phone.cost)
  }
}

test "the rules hold through a day's trade, with refusals, slow readings and power cuts" (
  story: [Trade; 14],
  is_flaky: Bool,
) {
  set_time_limit(120s)
  with_shop(two_models, () => {
    if is_flaky { set_peer("market", :flaky(30)) }
    var process = warmed_up()
    for trade in story { play(trade, edit process) }
    end_trouble(process)
  })
}

type Turnover = trade(Trade) | sold_out(Shelf) | restocked(Shelf, Level) | hidden_by_hand(Shelf)

fn trade_following_stock(story: [Turnover], is_flaky: Bool) {
  if is_flaky { set_peer("market", :flaky(30)) }
  var process = warmed_up()
  for turn in story {
    match turn {
      :trade(trade) => play(trade, edit process)
      :sold_out(shelf) => while books().in_stock.has(id_of(shelf)) { sell(id_of(shelf)) }
      :restocked(shelf, level) => buy(id_of(shelf), Amount(400 + 100 * level))
      :hidden_by_hand(shelf) => _ = Peers.hidden.add(id_of(shelf))
    }

    wait(1s)
  }

  end_trouble(process)
  in_stock = books().in_stock
  for id, _ in Peers.prices { expect Peers.hidden.has(id) != in_stock.has(id) }
}

test "the rules hold through a day's trade in a shop that follows stock" (
  story: [Turnover; 14],
  is_flaky: Bool,
) {
  set_time_limit(120s)
  with_shop(Shop { ..two_models, follow_stock: true }, () => trade_following_stock(story, is_flaky))
}

test "the rules hold through a day's trade with prices that end in 9" (
  story: [Turnover; 14],
  is_flaky: Bool,
) {
  set_time_limit(120s)
  shop = Shop { ..two_models, follow_stock: true, pricing: nines }
  with_shop(shop, () => trade_following_stock(story, is_flaky))
}
