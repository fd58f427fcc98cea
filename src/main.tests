// These tests run the real main against a fake marketplace, on a simulated disk, network and clock.
import server/scenarios {
  Behavior, Checkpoint, set_peer_behavior, CommandResult, FakeResponse, HostProcess, PeerRequest,
  Peers, main_host, move_clock, peer_address, power_loss, read_file, run_command, set_disk_fault,
  set_peer, start_command, wait, write_file,
}
import ./money { Amount, Zloty }
import ./scenes/setup/market { Market, Phone }
import ./scenes/setup/seller {
  Sent, arguments, books, buy, change_settings, correct, enter_purchase, finish, is_profitable,
  ledger_file, log_file, main_since_boot, move_date, purchase, replace_ledger, sell, sent_edits,
  sent_prices, switch_off_for, warmed_up, with_program, with_shop,
}
import ./scenes/setup/shops {
  Item, Settings, Shop, best, big, fair, good, item_b, item_c, nine, nine_best, nines, offer, pair,
  px7, s22, two_models,
}

with scenarios, Peers = Market {}

test "a cut goes down the grades in order, with a reason for each price" {
  with_shop(two_models, () => {
    run = run_command(arguments, input: offer("Ann", best, 990) + offer("Ann", best, 801))
    expect run == CommandResult {
      stdout: "fair: 900.00 -> 740.00 confirmed: to stay below good\n"
        + "good: 950.00 -> 760.00 confirmed: to stay below best\n"
        + "best: 1000.00 -> 800.00 confirmed: to beat ann at 801.00\n",
    }

    expect sent_prices().map(sent => "{sent.id} {sent.price}") == Peers.accepted
    expect log_file().lines().size == 6
    expect log_file().contains(
      `"listing":"best","from":1000.00,"to":800.00,"cost":420.00,"reason":"to beat ann at 801.00"`
    )
  })
}

test "edits that don't depend on each other are sent at the same time" {
  with_shop(two_models, () => {
    input = offer("Ann", best, 981) + offer("Ann", big, 1051)
    expect run_command(arguments, input: input).exit_code == 0
    expect Peers.accepted.sorted() == ["best 980.00", "big 1050.00", "good 940.00"]
    expect Peers.arrivals[2] - Peers.arrivals[0] < 200ms
  })
}

test "offers are gathered before the first edit" {
  with_shop(two_models, () => {
    process = start_command(arguments)
    for price in reverse 800..820 {
      process.type_text(offer("Ann", fair, Amount(price)))
      wait(1s)
    }

    wait(15s)
    expect Peers.accepted == ["fair 799.00"]
    expect finish(process) == 0
  })
}

test "a dear purchase lifts its listing, and the better ones first" {
  with_shop(two_models, () => {
    process = warmed_up()
    buy("good", 906)
    wait(3s)
    expect Peers.accepted == ["best 1090.00", "good 1050.00"]
    expect finish(process) == 0
  })
}

test "a cut isn't sent under the floor of a phone that was entered since the last round" {
  with_shop(two_models, () => {
    process = warmed_up()
    wait(500ms)
    process.type_text(offer("Ann", fair, 801))
    if each(true, false) { buy("fair", 768) } else { correct("fair", 768) }
    wait(15s)
    expect finish(process) == 0 and Peers.accepted.is_empty()
  })
}

test "a contest with an automatic seller is paused, and stays so after a restart" {
  with_shop(two_models, () => {
    process = warmed_up()
    for price in [890, 880, 870, 860] {
      process.type_text(offer("Bot", fair, Amount(price)))
      wait(5s)
    }

    process.signal(:kill)
    expect process.stdout().contains("p8 128 GB fair: not following bot")
    expect log_file().contains(`"event":"paused"`)
    expect run_command(arguments, input: offer("Bot", fair, 850)).exit_code == 0
    expect Peers.accepted == ["fair 889.00", "fair 879.00", "fair 869.00"]
  })
}

test "a contest is paused in a shop that only matches competitors" {
  with_shop(Shop { ..two_models, pricing: Settings { undercut: 0 } }, () => {
    process = warmed_up()
    for price in [890, 880, 870, 860, 850] {
      process.type_text(offer("Bot", fair, Amount(price)))
      wait(5s)
    }

    expect finish(process) == 0
    expect Peers.accepted == ["fair 890.00", "fair 880.00", "fair 870.00"]
  })
}

test "a contest is paused when the rival answers before its group of edits is finished" {
  with_shop(Shop { ..two_models, edits: 1 }, () => {
    process = warmed_up()

    // The fair phone has to come down first, and each time the bot's good one goes under it.
    for price in [899, 877, 855, 833, 811] {
      process.type_text(offer("Bot", good, Amount(price)))
      wait(if price == 899 { 5s } else { 62s })
    }

    expect finish(process) == 0 and process.stdout().contains("good: not following bot")
    expect Peers.accepted == ["fair 878.00", "fair 856.00", "fair 834.00", "fair 900.00"]
  })
}

test "once a pause is in the log, no crash undoes it" {
  with_shop(two_models, () => {
    process = warmed_up()
    for price in [890, 880, 870] {
      process.type_text(offer("Bot", fair, Amount(price)))
      wait(2s)
    }

    simulate(only: [:crash, :power_loss], () => {
      process.type_text(offer("Bot", fair, 860))
      wait(2s)
    })

    process.signal(:kill)
    if log_file().contains(`"event":"paused"`) {
      expect run_command(arguments, input: offer("Bot", fair, 850)).exit_code == 0
      expect Peers.prices["fair"] == 869
    }
  })
}

test "the log survives a power cut, even after a run was killed just as its sync failed" {
  with_shop(two_models, () => {
    warmed_up().signal(:kill)

    // This is what that run leaves: a line that reads back, but will never reach the disk.
    write_file("data/log.jsonl", "")
    main_host().edit_disk(disk => disk.syncs_before_failure = 1)
    main_host().run_function(() => {
      var log = io.open_to_write("data/log.jsonl") catch e { panic("{e}") }
      log.add("\{}\n") catch e { panic("{e}") }
      expect log.sync() fails io.Error { .. }
    })

    main_host().edit_disk(disk => disk.syncs_before_failure = none)
    expect run_command(arguments, input: offer("Ann", fair, 801)).exit_code == 0
    power_loss()
    expect log_file().contains("to beat ann at 801.00")
  })
}

test "the limit on edits holds from one run to the next" {
  with_shop(two_models, () => {
    for price in [801, 701] {
      expect run_command(arguments, input: offer("Ann", best, Amount(price))).exit_code == 0
    }

    expect Peers.accepted.size == 6 and Peers.prices["best"] == 700
  })
}

test "setting the date forward neither gives edits back nor ends a pause" {
  with_shop(two_models, () => {
    process = warmed_up()
    for price in [890, 880, 870, 860] {
      process.type_text(offer("Bot", fair, Amount(price)))
      wait(2s)
    }

    move_clock(2h)
    for price in [1140, 1130, 1120] {
      process.type_text(offer("Seller {price}", nine, Amount(price)))
      wait(2s)
    }

    expect Peers.accepted[3..] == ["nine 1139.00", "nine 1129.00"]
    expect finish(process) == 0 and Peers.accepted[5..] == ["nine 1119.00"]
  })
}

test "no edit is sent for as long as the marketplace asks, even by the next run" {
  with_shop(two_models, () => {
    process = warmed_up()
    path = "/listings/fair/price"
    set_peer_behavior("market", Behavior {
      path,
      response: :status(429),
      headers: [("retry-after", "300")],
    })

    process.type_text(offer("Ann", fair, 801))
    wait(2s)
    set_peer_behavior("market", Behavior { path })
    wait(1m)

    process.signal(:kill)
    move_clock(each(0s, 2h))
    restarted = warmed_up()
    wait(200s)
    expect sent_prices().size == 1

    // The offer was saved within a minute, so the crash didn't lose it.
    wait(10s)
    expect Peers.accepted == ["fair 800.00"] and finish(restarted) == 0
  })
}

test "a price that was changed by hand is noticed and mended" {
  with_shop(two_models, () => {
    process = warmed_up()
    Peers.prices["fair"] = 2000
    wait(15s)
    expect Peers.accepted == ["fair 900.00"]
    expect finish(process) == 0
  })
}

test "no edit begins on a reading that's over a minute old, even to mend a floor" {
  with_shop(Shop { items: [Item { ..item_c, list_price: 700 }, item_b, px7] }, () => {
    process = warmed_up()
    Peers.do_readings_fail = true
    Peers.prices["c"] = 900
    wait(61s)
    process.type_text(offer("Ann", item_b, 800))
    buy("px7", 952)
    wait(1m)
    expect sent_prices().is_empty()
    expect process.stderr().count("no edits until our prices can be read again") == 1

    Peers.do_readings_fail = false
    wait(11s)
    expect Peers.accepted == ["px7 1100.00", "c 700.00", "b 799.00"]
    expect finish(process) == 0
  })
}

test "when the feed ends on an old reading, the run waits only if it has an edit to make" {
  with_shop(two_models, () => {
    process = warmed_up()
    Peers.do_readings_fail = true
    wait(61s)
    has_work = each(true, false)
    if has_work { process.type_text(offer("Ann", fair, 801)) }
    expect finish(process) == if has_work { none } else { 1 }

    Peers.do_readings_fail = false
    if has_work {
      expect process.wait_for_exit(11s) == 0 and Peers.accepted == ["fair 800.00"]
    }
  })
}

const crossed_iphones: List<Item> = [
  Item { id: "good-128", grade: :good, list_price: 1100, price: 900 },
  Item { id: "new-128", grade: :like_new, list_price: 800, price: 1000 },
  Item { id: "very-256", grade: :very_good, storage_gb: 256, list_price: 1000, price: 700 },
  Item { id: "new-256", grade: :like_new, storage_gb: 256, list_price: 800, costs: [] },
]

test "a trifle doesn't take the edit that mending the order turns out to need" {
  pixel = Item { ..px7, price: 1010 }
  others: List<Item> = each([pixel], [])
  with_shop(Shop { items: crossed_iphones + others, edits: 2, per: 1h }, () => {
    _process = warmed_up()
    wait(1m)
    expect Peers.accepted == ["good-128 700.00", "new-128 750.00"]
    for (worse, better) in Peers.order { expect Peers.prices[worse] <= Peers.prices[better] }
  })
}

test "a listing is lifted over its floor once a better one has risen as far as it can" {
  large = Item { id: "good-256", grade: :good, storage_gb: 256, list_price: 1000, price: 895 }
  items: List<Item> = [
    Item { ..item_c, price: 700, costs: [760] },
    Item { ..item_b, price: 750 },
    Item { ..large, id: "fair-256", grade: :fair, price: 1000, costs: [] },
    large,
    Item { ..large, id: "new-256", grade: :like_new, price: 900, costs: [] },
  ]
  with_shop(Shop { items }, () => {
    run = run_command(arguments)
    expect Peers.accepted == ["b 895.00", "c 891.31"]
    expect run.exit_code == 1
      and run.stderr.lines() == [
        "repricer: fair-256 can't be repriced: the ledger has no cost for it",
        "repricer: new-256 can't be repriced: the ledger has no cost for it",
        "repricer: good-256 is out of order, and a listing that can't be repriced is in the way",
      ]
  })
}

test "there's no warning about a listing that can be mended once another has been" {
  with_shop(Shop { items: crossed_iphones }, () => {
    run = run_command(arguments)
    expect Peers.accepted[..2] == ["good-128 700.00", "new-128 750.00"]
    expect run.stderr == "repricer: new-256 can't be repriced: the ledger has no cost for it\n"
  })
}

test "a bad offer is reported and skipped" {
  with_shop(two_models, () => {
    run = run_command(arguments, input: "\n\{oops\n" + offer("Ann", fair, 801))
    expect run.exit_code == 1 and run.stderr.contains("skipped offer line 2")
    expect Peers.accepted == ["fair 800.00"]
  })
}

test "it doesn't start without its files, or beside another copy" {
  with_shop(two_models, () => {
    expect run_command(arguments.replace("shop.json", "missing.json")) == CommandResult {
      exit_code: 2,
      stderr: "repricer: can't use the shop file: \"missing.json\": no such file or folder\n",
    }

    expect run_command(arguments.replace("shop.json", "ledger.jsonl")).exit_code == 2
    expect run_command(arguments.replace("ledger.jsonl", "shop.json")).exit_code == 2

    process = warmed_up()
    expect run_command(arguments).exit_code == 2
    expect finish(process) == 0
  })
}

test "it doesn't start if two model names differ only in their inner spaces" {
  (first, second) =
    each(("iPhone 13", "iPhone13"), ("Galaxy S22", "galaxy  s22"), ("Pixel 7", "Pixel\u{a0}7"))
  items: List<Item> = [
    Item { id: "one-fair", model: first, grade: :fair, list_price: 900 },
    Item { id: "other", model: "Nokia 3310", grade: :good, list_price: 900 },
    Item { id: "one-good", model: second, grade: :good, list_price: 950 },
  ]
  with_shop(Shop { items }, () => {
    expect run_command(arguments) == CommandResult {
      exit_code: 2,
      stderr: "repricer: can't use the shop file: the models of one-fair and one-good differ only "
        + "in their spaces\n",
    }
  })
}

test "it doesn't start if follow_stock is neither true nor false" {
  value = each("true", "false", `"yes"`, `"true"`, "1", "null")
  raw: List<Text> = ["\"follow_stock\": {value}"]
  shop = each(Shop { ..pair, raw }, Shop { items: [item_c, Item { ..item_b, raw }] })
  with_shop(shop, () => {
    run = run_command(arguments)
    if value == "true" or value == "false" {
      expect run == CommandResult {}
    } else {
      expect run.exit_code == 2 and run.stderr.contains("follow_stock")
    }
  })
}

test "it doesn't start if end_in_9 is neither true nor false" {
  value = each("true", "false", `"yes"`, `"true"`, "9", "null")
  with_shop(Shop { ..two_models, pricing: Settings { raw: ["\"end_in_9\": {value}"] } }, () => {
    run = run_command(arguments)
    if value == "true" or value == "false" {
      expect run == CommandResult {}
    } else {
      expect run.exit_code == 2 and run.stderr.contains("end_in_9")
    }
  })
}

test "model names may differ in case and surrounding spaces, or by a word" {
  items: List<Item> = [
    Item { id: "ip13-fair", grade: :fair, list_price: 900 },
    Item { id: "ip13-good", model: " IPHONE 13 ", grade: :good, list_price: 950 },
    Item { id: "ip13pro-good", model: "iPhone 13 Pro", grade: :good, list_price: 1400 },
  ]
  with_shop(Shop { items }, () => {
    // An offer's model still has to have the same spaces.
    expect run_command(arguments, input: offer("Ann", Item { ..item_c, model: "iPhone13" }, 801))
      == CommandResult {}
  })
}

test "it stops if its token is refused, but waits out other trouble" {
  with_shop(two_models, () => {
    set_peer("market", :status(401))
    expect run_command(arguments).exit_code == 3

    set_peer("market", :down)
    process = warmed_up()
    process.type_text(offer("Ann", fair, 801))
    set_peer("market", :ok)
    expect finish(process) == 0 and Peers.accepted == ["fair 800.00"]
  })
}

test "nothing is sent while a purchase is only half written" {
  with_shop(two_models, () => {
    process = warmed_up()
    opening = ledger_file()
    dear = purchase(Phone { serial: 7, listing: "fair", cost: 768 })
    write_file("ledger.jsonl", opening + dear[..dear.size - 3])
    process.type_text(offer("Ann", fair, 801))
    wait(1m)
    expect process.stderr().count("no edits until the ledger can be read: line 7") == 1

    write_file("ledger.jsonl", opening + dear)
    expect finish(process) == 0 and Peers.accepted.is_empty()
  })
}

test "nothing is sent from a ledger that's rewritten in place, until it's restored or replaced" {
  with_shop(Shop { items: [Item { ..item_b, price: 989.14, costs: [400, 850] }] }, () => {
    rival = offer("Ann", item_b, 600)
    var process = warmed_up()
    process.type_text(rival)
    whole = ledger_file()
    first_line = purchase(Peers.shelf[0])
    write_file("ledger.jsonl", first_line)
    wait(1m)
    expect sent_prices().is_empty()
    expect process.stderr()
      == "repricer: no edits until the ledger can be read: it was rewritten "
        + "in place. Restore what it began with, rename a new file over it, or restart the repricer\n"

    way_out = each("restore", "rename", "restart")
    if way_out == "restore" {
      write_file("ledger.jsonl", whole)
      sell("b")
    } else if way_out == "rename" {
      _ = Peers.shelf.pop()
      replace_ledger(first_line)
    } else {
      _ = Peers.shelf.pop()
      process.signal(:kill)
      process = start_command(arguments)
      process.type_text(rival)
    }

    expect finish(process) == 0 and Peers.accepted == ["b 599.00"]
  })
}

test "a listing that's off sale is left alone and left out, with no warning" {
  costs: List<Amount> = each([], [400], [900])
  items: List<Item> = [Item { ..item_c, costs }, item_b]
  with_shop(Shop { items }, () => {
    Peers.hidden.add("c")
    Peers.are_hidden_prices_null = each(true, false)
    expect run_command(arguments, input: offer("Ann", item_b, 700))
      == CommandResult { stdout: "b: 950.00 -> 699.00 confirmed: to beat ann at 700.00\n" }
  })
}

type Sequel = feed_ends | price_is_back | listing_is_gone

test "a listing with no price holds up its own model until it has one, and nothing else" {
  with_shop(Shop { items: [item_c, item_b, px7] }, () => {
    Peers.unpriced = Set.of(["c", "case-1"])
    process = warmed_up()
    process.type_text(offer("Ann", item_b, 800) + offer("Ann", px7, 700))
    wait(1m)
    expect Peers.accepted == ["px7 699.00"]
    expect process.stderr()
      == "repricer: c has no usable price on the marketplace, so no "
        + "listing of its model is edited\n"

    match each(Sequel.all) {
      :feed_ends => expect finish(process) == 1 and Peers.accepted.size == 1
      :price_is_back => {
        Peers.unpriced.swap_remove("c")
        wait(12s)
        expect Peers.accepted[1..] == ["c 779.00", "b 799.00"]
        expect finish(process) == 0
      }
      :listing_is_gone => {
        Peers.unpriced.swap_remove("c")
        Peers.prices.swap_remove("c")
        Peers.order.clear()
        wait(12s)
        expect Peers.accepted[1..] == ["b 799.00"]
      }
    }
  })
}

test "a listing that's in a reading twice has a usable price only if both entries agree" {
  (first, second) = each((900, 700), (700, 900), (900, 900))
  with_shop(pair, () => {
    Peers.strays = ["\{\"id\":\"c\",\"price\":{first}}"]
    Peers.unpriced.add("c")
    Peers.no_price = ",\"price\":{second}"
    run = run_command(arguments, input: offer("r", item_b, 755))
    if first == second {
      expect run.exit_code == 0 and Peers.accepted == ["c 734.00", "b 754.00"]
    } else {
      expect run == CommandResult {
        exit_code: 1,
        stderr: "repricer: c has no usable price on the marketplace, so no listing of its model is "
          + "edited\n",
      }
    }
  })
}

test "a listing whose edits all fail is rested for longer and longer, and others get their turn" {
  set_time_limit(120s)
  with_shop(Shop { items: [px7, s22], edits: 1, per: 12s, settle: 1s }, () => {
    set_peer_behavior("market", Behavior { path: "/listings/px7/price", response: :status(500) })
    process = warmed_up()
    process.type_text(offer("Ann", px7, 700) + offer("Ann", s22, 900))
    wait(1m)
    expect sent_prices().map(sent => "{sent.id} {sent.price}")
      == ["px7 699.00", "px7 699.00", "px7 699.00", "s22 899.00"]
    expect process.stderr() == "repricer: px7 can't be repriced: its edits keep having no effect\n"

    for (time, edits) in [(9m, 4), (1m, 5), (19m + 30s, 5), (1m, 6)] {
      wait(time)
      expect sent_prices().size == edits
    }

    expect finish(process) == 1
  })
}

test "an outage spends no edits on refused connections" {
  with_shop(Shop { items: [item_b], edits: 2, per: 1h }, () => {
    process = warmed_up()
    set_peer("market", :down)
    process.type_text(offer("Ann", item_b, 800))
    wait(25s)
    expect process.stdout().count("postponed") >= 2

    set_peer("market", :ok)
    wait(11s)
    expect Peers.accepted == ["b 799.00"] and finish(process) == 0
  })
}

test "a refused edit ends its group, and is reported" {
  with_shop(two_models, () => {
    set_peer_behavior("market", Behavior { path: "/listings/fair/price", response: :status(422) })
    expect run_command(arguments, input: offer("Ann", good, 801)) == CommandResult {
      exit_code: 1,
      stdout: "fair: 900.00 -> 780.00 refused: to stay below good\n",
      stderr: "repricer: fair can't be repriced: the marketplace refused its last price\n",
    }

    expect Peers.accepted.is_empty()
  })
}

test "a signal stops it once the open edits are answered, and the next run finishes the group" {
  with_shop(two_models, () => {
    process = warmed_up()
    set_peer("market", :slow(5s))
    process.type_text(offer("Ann", best, 801))
    wait(2s)
    process.signal(each(:term, :int))
    expect process.wait_for_exit(5s) == 0
    expect process.stdout() == "fair: 900.00 -> 740.00 confirmed: to stay below good\n"

    expect run_command(arguments).exit_code == 0
    expect Peers.accepted == ["fair 740.00", "good 760.00", "best 800.00"]
  })
}

test "an edit that takes effect after an error isn't overtaken, even by the next run" {
  with_shop(two_models, () => {
    process = warmed_up()
    set_peer_behavior("market", Behavior { path: "/listings/fair/price", response: :late(25s) })
    process.type_text(offer("Ann", fair, 801))
    wait(2s)
    expect process.stdout().contains("unconfirmed")

    // The first edit has to land before the one that takes it back.
    set_peer_behavior("market", Behavior { path: "/listings/fair/price" })
    higher = offer("Ann", fair, 881)
    if each(true, false) {
      process.signal(:kill)
      expect run_command(arguments, input: higher).exit_code == 0
    } else {
      process.type_text(higher)
      expect finish(process) == 0
    }

    expect Peers.accepted == ["fair 800.00", "fair 880.00"]
  })
}

test "a slow reading doesn't replace a price that was confirmed meanwhile" {
  with_shop(two_models, () => {
    process = warmed_up()
    process.type_text(offer("Ann", fair, 801))
    wait(5s)

    // The next reading is asked for at 40 s, and arrives at 48 s with the fair phone still at 800.
    Peers.reading_delay_ms = 8000
    wait(5s)
    process.type_text(offer("Ann", fair, 891))
    wait(8s)
    process.type_text(offer("Ann", fair, 801) + offer("Ann", good, 851))
    expect finish(process) == 0
    expect Peers.accepted == ["fair 800.00", "fair 890.00", "fair 800.00", "good 850.00"]
  })
}

test "an answer that comes while the disk is slow isn't taken for an earlier one" {
  with_shop(two_models, () => {
    process = warmed_up()
    process.type_text(offer("Ann", fair, 801))
    for price in [1090, 1080, 1070] {
      process.type_text(offer("Bot", big, Amount(price)))
      wait(2s)
    }

    // This edit is sent at 98 s and lands after 100 s. The reading from 100 s arrives after that.
    wait(61s)
    slow = Behavior { path: "/listings/fair/price", response: :slow(2500ms) }
    set_peer_behavior("market", slow)
    Peers.reading_delay_ms = 3000
    process.type_text(offer("Ann", fair, 891))
    wait(1500ms)

    // Both replies come while the pause is being written to the log.
    set_disk_fault(:slow(5s))
    cuts = offer("Ann", fair, 801) + offer("Ann", good, 851)
    process.type_text(cuts + offer("Bot", big, 1060))
    wait(1s)
    set_disk_fault(:ok)
    set_peer_behavior("market", Behavior { path: "/listings/fair/price" })
    expect finish(process) == 0 and process.stdout().contains("not following bot")
    expect Peers.accepted[4..] == ["fair 890.00", "fair 800.00", "good 850.00"]
  })
}

test "whatever fails during a cut, the rules hold, and the next run can take it back" {
  with_shop(two_models, () => {
    _ = simulate(() => run_command(arguments, input: offer("Ann", best, 801)))
    expect run_command(arguments, input: offer("Ann", best, 991)).exit_code == 0
    expect Peers.prices.values() == [900, 950, 990, 1100, 1150, 1200]
  })
}

test "whatever fails among a purchase, a refusal and a sale in two models, the rules hold" {
  set_time_limit(120s)
  with_shop(two_models, () => {
    process = warmed_up()
    Peers.refusing.add("nine")
    offers = offer("Ann", good, 801) + offer("Bob", nine_best, 1001)
    simulate(() => {
      buy("good", 906)
      process.type_text(offers)
      wait(3s)
      sell("good")
      wait(3s)
    })

    process.signal(:kill)
    Peers.refusing.clear()
    expect run_command(arguments, input: offers).exit_code == 0
    expect Peers.prices.values() == [780, 800, 1000, 1100, 960, 1000]
  })
}

type Rung = Int where 0 <= it < 4
type Level = Int where 0 <= it <= 8
type Happening = priced(Rung, Level) | pause(Level) | crash

test "the rules hold on a flaky marketplace, among any offers and crashes" (
  story: [Happening; 10],
) {
  set_time_limit(120s)
  with_shop(two_models, () => {
    set_peer("market", :flaky(30))
    var process = warmed_up()
    for happening in story {
      match happening {
        :priced(rung, level) => {
          process.type_text(offer("Ann", two_models.items[rung], Amount(400 + 100 * level)))
          wait(1500ms)
        }
        :pause(level) => wait(5s * level)
        :crash => {
          process.signal(:kill)
          process = warmed_up()
        }
      }
    }

    // The trouble may have left a warning standing, about an old reading or a resting listing.
    set_peer("market", :ok)
    wait(12m)
    expect finish(process) == 0
  })
}

type Shelf = Int where 0 <= it < 6

type Trade =
  | offered(Shelf, Level)
  | bought(Shelf, Level)
  | sold(Shelf)
  | corrected(Shelf, Level)
  | refusing(Shelf)
  | unpriced(Shelf)
  | priced_again
  | slow_readings(Level)
  | quiet(Level)
  | killed
  | power_cut

fn id_of(shelf: Shelf) -> Text { two_models.items[shelf].id }

table Flaw | text: Str {
  null     | `,"price":null`
  missing  | ""
  words    | `,"price":"ask us"`
  negative | `,"price":-1`
  huge     | `,"price":1e99`
  too_fine | `,"price":9.999`
  nested   | `,"price":{"amount":900}`
  repeated | `,"price":1,"price":2`
}

table Stray | entry: Str {
  flawed    | `{"id":"case-1","price":[],"price":null}`
  priceless | `{"id":"case-1"}`
  numbered  | `{"id":7,"price":5}`
  nameless  | `{"price":5}`
  empty     | "null"
}

test "whatever else a reading has, just the models with all their prices are repriced" (
  unpriced: List<Shelf>,
  flaw: Flaw,
  strays: List<Stray>,
) {
  with_shop(two_models, () => {
    Peers.unpriced = Set.of(unpriced.map(shelf => id_of(shelf)))
    Peers.no_price = flaw.text
    Peers.strays = strays.map(stray => Text(stray.entry))
    process = start_command(arguments)
    process.type_text(offer("Ann", fair, 801) + offer("Ann", nine, 1001))
    expect finish(process) == if unpriced.is_empty() { 0 } else { 1 }

    expect Peers.accepted.has("fair 800.00") == unpriced.all(shelf => shelf >= 4)
    expect Peers.accepted.has("nine 1000.00") == unpriced.all(shelf => shelf < 4)
    expect process.stderr().lines().size == Peers.unpriced.size
    for id in Peers.unpriced {
      expect process.stderr().contains(" {id} has no usable price")
    }
  })
}

fn play(trade: Trade, edit process: HostProcess) {
  match trade {
    :offered(shelf, level) =>
      process.type_text(offer("Ann", two_models.items[shelf], Amount(500 + 100 * level)))
    :bought(shelf, level) => buy(id_of(shelf), Amount(400 + 100 * level))
    :sold(shelf) => sell(id_of(shelf))
    :corrected(shelf, level) => correct(id_of(shelf), Amount(400 + 100 * level))
    :refusing(shelf) => _ = Peers.refusing.add(id_of(shelf))
    :unpriced(shelf) => _ = Peers.unpriced.add(id_of(shelf))
    :priced_again => Peers.unpriced.clear()
    :slow_readings(level) => Peers.reading_delay_ms = 1000 * level
    :quiet(level) => wait(8s * level)
    :killed | :power_cut => {
      if trade is :killed { process.signal(:kill) } else { power_loss() }
      process = warmed_up()
    }
  }

  wait(400ms)
}

// Once the trouble is over, no phone is left on sale under its floor.
fn end_trouble(process: HostProcess) {
  set_peer("market", :ok, optional: true)
  Peers.refusing.clear()
  Peers.unpriced.clear()
  process.signal(:term)
  expect process.wait_for_exit(1m) == 0
  expect run_command(arguments).exit_code == 0
  for phone in Peers.shelf {
    expect is_profitable(Peers.prices[phone.listing], phone.cost)
  }
}

test "the rules hold through a day's trade, with refusals, slow readings and power cuts" (
  story: [Trade; 14],
  is_flaky: Bool,
) {
  set_time_limit(120s)
  with_shop(two_models, () => {
    if is_flaky { set_peer("market", :flaky(30)) }
    var process = warmed_up()
    for trade in story { play(trade, edit process) }
    end_trouble(process)
  })
}

type Spell = outage(Level) | working(Level) | restart
type Allowance = Int where 1 <= it <= 5

test "across outages and restarts, the marketplace gets just as many edits as it allows" (
  story: [Spell; 6],
  edits: Allowance,
) {
  set_time_limit(120s)
  with_shop(Shop { items: [item_b], edits, per: 1h }, () => {
    var process = warmed_up(), asking = 900
    for spell in story + List.filled(edits, Spell.working(8)) {
      match spell {
        :outage(level) | :working(level) => {
          set_peer("market", if spell is :outage(_) { :down } else { :ok }, optional: true)
          asking -= 10
          process.type_text(offer("Seller {asking}", item_b, Amount(asking)))
          wait(1500ms + 5s * level)
        }
        :restart => {
          process.signal(:kill)
          process = warmed_up()
        }
      }
    }

    expect Peers.arrivals.size == edits
  })
}

// ## Following stock

fn following_stock(c: Item) -> Shop { Shop { items: [c, item_b], follow_stock: true } }

test "a sold-out listing is taken off sale, and then the better one follows its rival" {
  costs: List<Amount> = each([760], [999_999], [])
  with_shop(following_stock(Item { ..item_c, costs }), () => {
    sell("c")
    expect run_command(arguments, input: offer("Ann", item_b, 700)) == CommandResult {
      stdout: "c: 900.00 -> off sale confirmed: no phone in stock\n"
        + "b: 950.00 -> 699.00 confirmed: to beat ann at 700.00\n",
    }

    expect Peers.arrivals[1] - Peers.arrivals[0] >= 200ms
    expect log_file().contains(`"listing":"c","from":900.00,"to":null,`)
    expect run_command(arguments) == CommandResult {}
  })
}

test "a sold-out listing that doesn't follow stock stays on sale" {
  with_shop(following_stock(Item { ..item_c, costs: [760], follow_stock: false }), () => {
    sell("c")
    expect run_command(arguments, input: offer("Ann", item_b, 700)) == CommandResult {}
  })
}

test "a listing that can't be taken off is rested, and the order still counts it" {
  costs: List<Amount> = each([760], [])
  with_shop(following_stock(Item { ..item_c, costs }), () => {
    sell("c")
    is_refused = each(true, false)
    response = if is_refused { 422 } else { 500 }
    set_peer_behavior("market", Behavior { path: "/listings/c/hide", response: :status(response) })
    run = run_command(arguments, input: offer("Ann", item_b, 700))
    cause = if is_refused {
      "the marketplace refused to hide it"
    } else {
      "its edits keep having no effect"
    }

    expect run.exit_code == 1 and run.stderr == "repricer: c can't be taken off sale: {cause}\n"
    expect sent_edits()
      == List.filled(if is_refused { 1 } else { 3 }, Sent { id: "c", action: "hide", price: none })
  })
}

test "listings are taken off in the shop file's order, unless one is in the way of a floor" {
  items: List<Item> = [
    Item { ..item_c, costs: [], id: "px7-best", model: "Pixel 7", grade: :like_new },
    Item { ..item_c, costs: [], id: "s22", model: "Galaxy S22" },
    Item { ..item_c, costs: [], id: "px7-fair", model: "Pixel 7" },
    Item { ..item_b, costs: [] },
    Item { ..item_c, costs: [860] },
  ]
  with_shop(Shop { items, edits: 1, per: 5s, follow_stock: true }, () => {
    expect run_command(arguments) is CommandResult { exit_code: 0, stderr: "", .. }
    expect Peers.accepted
      == ["b off sale", "c 1000.00", "px7-best off sale", "s22 off sale", "px7-fair off sale"]
  })
}

const dear_c = Item { ..item_c, costs: [760] }

// Leaves c off sale, and b at 699.
fn taken_off() -> HostProcess {
  sell("c")
  process = warmed_up()
  process.type_text(offer("Ann", item_b, 700))
  wait(3s)
  expect Peers.accepted == ["c off sale", "b 699.00"]
  process
}

test "a listing comes back in one call when it has a phone again" {
  with_shop(following_stock(dear_c), () => {
    process = taken_off()
    buy("c", 400)
    wait(2s)
    expect finish(process) == 0 and process.stderr() == ""
    expect process.stdout().lines()[2..] == ["c: off sale -> 679.00 confirmed: to stay below b"]
    expect sent_edits()[2..] == [Sent { id: "c", action: "show", price: 679 }]
  })
}

test "a listing with a dear phone comes back once the better one's rise is confirmed" {
  with_shop(following_stock(dear_c), () => {
    process = taken_off()
    buy("c", 760)
    expect finish(process) == 0 and Peers.accepted[2..] == ["b 950.00", "c 900.00"]
    expect Peers.arrivals[3] - Peers.arrivals[2] >= 200ms and Peers.hidden.is_empty()
  })
}

test "a listing that may have come back isn't undercut by a better one, even after a crash" {
  with_shop(following_stock(dear_c), () => {
    var process = taken_off()
    path = "/listings/c/show"
    is_killed = each(false, true)
    set_peer_behavior("market", Behavior {
      path,
      response: if is_killed { :slow(5s) } else { :late(1ms) },
    })

    buy("c", 400)
    wait(1s)
    expect sent_edits().size == 3
    if is_killed {
      process.signal(:kill)
      process = start_command(arguments)
    }

    process.type_text(offer("Ann", item_b, 650))
    process.close_input()
    wait(28s)
    expect Peers.accepted[2..] == ["c 679.00"]
    expect process.wait_for_exit(1m) == 0
    expect Peers.accepted[3..] == ["c 629.00", "b 649.00"]
    expect sent_edits()[2..].map(sent => sent.action) == ["show", "price", "price"]
  })
}

test "a listing comes back under one that can't be edited, or stays off with a warning" {
  cost = each(400, 760, 999_999)
  items: List<Item> = [
    Item { ..item_c, costs: [Amount(cost)] },
    Item { ..item_b, price: 800, costs: [], follow_stock: false },
  ]
  with_shop(Shop { items, follow_stock: true }, () => {
    Peers.hidden.add("c")
    Peers.are_hidden_prices_null = true
    run = run_command(arguments)
    expect run.exit_code == 1 and run.stderr.contains("b can't be repriced")
    expect run.stderr.contains("c can't be brought back") == (cost > 400)
    expect sent_edits().map(sent => sent.price) == if cost > 400 { [] } else { [780] }
  })
}

test "no relative stays out of its place for a listing that's resting off sale" {
  with_shop(following_stock(dear_c), () => {
    process = taken_off()
    Peers.refusing.add("c")
    buy("c", 760)
    expect finish(process) == 1 and Peers.accepted[2..] == ["b 950.00", "b 699.00"]
    expect process.stderr()
      == "repricer: c can't be brought back: the marketplace refused its last price\n"
  })
}

test "scarce edits go to a floor, then to taking off, and then to the highest stake" {
  edits = each(1..=4)
  phone = Item { id: "px8", model: "Pixel 8", grade: :good, list_price: 1000 }
  items: List<Item> = [
    phone,
    Item { ..phone, id: "ip14", model: "iPhone 14" },
    Item { ..phone, id: "s22", model: "Galaxy S22", costs: [] },
    Item { ..phone, id: "px7", model: "Pixel 7", costs: [950] },
  ]
  with_shop(Shop { items, edits, per: 1h, follow_stock: true }, () => {
    Peers.hidden.add("ip14")
    process = start_command(arguments)
    process.type_text(offer("Ann", phone, 700))
    wait(2m)
    wanted: List<Text> = ["px7 1097.83", "s22 off sale", "ip14 1000.00", "px8 699.00"]
    expect Peers.accepted.sorted() == wanted[..edits].sorted()
  })
}

test "a contest is paused when the rival answers each cut that makes way for a returning listing" {
  with_shop(Shop { ..pair, edits: 1, follow_stock: true }, () => {
    Peers.hidden.add("b")
    process = start_command(arguments)
    for price in [899, 877, 855, 833, 811] {
      process.type_text(offer("Bot", item_b, Amount(price)))
      wait(if price == 899 { 35s } else { 62s })
    }

    expect finish(process) == 0 and process.stdout().contains("good: not following bot")
    expect Peers.accepted == ["c 878.00", "c 856.00", "c 834.00", "b 950.00", "c 900.00"]
  })
}

test "whatever fails while a listing goes off sale and comes back, the rules hold" {
  set_time_limit(120s)
  with_shop(following_stock(dear_c), () => {
    sell("c")
    _ = simulate(() => run_command(arguments, input: offer("Ann", item_b, 700)))
    buy("c", 760)
    _ = simulate(() => run_command(arguments, input: offer("Ann", item_b, 700)))
    expect run_command(arguments, input: offer("Ann", item_b, 700)).exit_code == 0
    expect Peers.hidden.is_empty() and Peers.prices["c"] == 900 and Peers.prices["b"] == 950
  })
}

type Turnover = trade(Trade) | sold_out(Shelf) | restocked(Shelf, Level) | hidden_by_hand(Shelf)

fn trade_following_stock(story: [Turnover], is_flaky: Bool) {
  if is_flaky { set_peer("market", :flaky(30)) }
  var process = warmed_up()
  for turn in story {
    match turn {
      :trade(trade) => play(trade, edit process)
      :sold_out(shelf) => while books().in_stock.has(id_of(shelf)) { sell(id_of(shelf)) }
      :restocked(shelf, level) => buy(id_of(shelf), Amount(400 + 100 * level))
      :hidden_by_hand(shelf) => _ = Peers.hidden.add(id_of(shelf))
    }

    wait(1s)
  }

  end_trouble(process)
  in_stock = books().in_stock
  for id, _ in Peers.prices { expect Peers.hidden.has(id) != in_stock.has(id) }
}

test "the rules hold through a day's trade in a shop that follows stock" (
  story: [Turnover; 14],
  is_flaky: Bool,
) {
  set_time_limit(120s)
  with_shop(Shop { ..two_models, follow_stock: true }, () => trade_following_stock(story, is_flaky))
}

// ## Prices that end in 9

test "with end_in_9, a rival is beaten by the nearest price that ends in 9" {
  with_shop(Shop { ..pair, pricing: nines }, () => {
    process = warmed_up()
    for price in [755, 750] {
      process.type_text(offer("r", item_b, Amount(price)))
      wait(5s)
      expect process.stdout()
        == "c: 900.00 -> 729.00 confirmed: to stay below b\n"
          + "b: 950.00 -> 749.00 confirmed: to beat r at 755.00\n"
    }

    expect log_file()
      .contains(`"from":950.00,"to":749.00,"cost":400.00,"reason":"to beat r at 755.00"`)
    process.type_text(offer("r", item_b, 749.99))
    expect finish(process) == 0 and Peers.accepted[2..] == ["c 719.00", "b 739.00"]
  })
}

test "without end_in_9, nothing is rounded" {
  with_shop(Shop { ..pair, pricing: each(Settings {}, Settings { end_in_9: false }) }, () => {
    expect run_command(arguments, input: offer("r", item_b, 755)).exit_code == 0
    expect Peers.accepted == ["c 734.00", "b 754.00"]
  })
}

test "with end_in_9, the gap is measured from the better phone's rounded price" {
  with_shop(Shop { ..pair, pricing: Settings { ..nines, grade_gap: 25 } }, () => {
    expect run_command(arguments, input: offer("r", item_b, 759)).exit_code == 0
    expect Peers.accepted == ["c 719.00", "b 749.00"]
  })
}

test "with end_in_9, a price is sent for its ending only if that's worth an edit" {
  case: (Amount?, Amount, Str) =
    each((none, 950, ""), (0, 950, "b 949.00, c 899.00"), (none, 1000, "b 949.00"))
  (min_stake, price, wanted) = case
  shop = Shop {
    items: [item_c, Item { ..item_b, price }],
    pricing: Settings { ..nines, min_stake },
  }

  with_shop(shop, () => {
    expect run_command(arguments).exit_code == 0
    expect Peers.accepted.sorted().join(", ") == wanted
  })
}

test "with end_in_9, a listing comes back at a price that ends in 9" {
  with_shop(Shop { ..pair, follow_stock: true, pricing: nines }, () => {
    Peers.hidden.add("c")
    expect run_command(arguments).exit_code == 0
    expect sent_edits() == [Sent { id: "c", action: "show", price: 899 }]
  })
}

test "with end_in_9, the floor and the order outrank rounding down" {
  with_shop(Shop { items: [Item { ..item_c, costs: [860] }, item_b], pricing: nines }, () => {
    expect run_command(arguments) == CommandResult {
      stdout: "b: 950.00 -> 1019.00 confirmed: to stay above c\n"
        + "c: 900.00 -> 1009.00 confirmed: the lowest price that covers the cost, the fees and the "
        + "minimum margin\n",
    }
  })
}

test "with end_in_9, the seller is told if no such price covers a floor and keeps the order" {
  shop = Shop {
    items: [Item { ..item_c, costs: [860] }, Item { ..item_b, costs: [], price: 1005 }],
    pricing: nines,
  }

  with_shop(shop, () => {
    run = run_command(arguments)
    expect run.exit_code == 1 and run.stderr.contains("c is under its floor")
    expect sent_edits().is_empty()
  })
}

test "with end_in_9, an offer is ignored if no such price at or under it covers the floor" {
  case: (Amount, List<Amount>, List<Text>) = each(
    (950, [505], []),
    (950, [508.99], []),
    (950, [505, 900], ["b 899.00"]),
    (509, [505], ["b 949.00"]),
    (950, [509], ["b 509.00"]),
  )
  (price, asked, wanted) = case
  with_shop(Shop { items: [Item { ..item_b, price }], pricing: nines }, () => {
    input = asked.map(one => offer("r{one}", item_b, one)).join("")
    expect run_command(arguments, input: input).exit_code == 0 and Peers.accepted == wanted
  })
}

test "with end_in_9, an offer is ignored if no such price at or under it clears a worse phone" {
  shop = Shop {
    items: [Item { ..item_c, costs: [], price: 745 }, item_b],
    pricing: Settings { ..nines, grade_gap: 0 },
  }

  with_shop(shop, () => {
    expect run_command(arguments, input: offer("r", item_b, 748)) == CommandResult {
      exit_code: 1,
      stderr: "repricer: c can't be repriced: the ledger has no cost for it\n",
    }
  })
}

test "with end_in_9, an offer that's ignored has no bearing on the worse phones" {
  item_a = Item { id: "a", grade: :very_good, list_price: 1000 }
  items: List<Item> = [
    Item { ..item_c, price: 500 },
    Item { ..item_b, costs: [403], price: 500 },
    item_a,
  ]
  with_shop(Shop { items, pricing: Settings { ..nines, grade_gap: 0 } }, () => {
    sell("b")
    input = each(offer("r", item_a, 502), "")
    expect run_command(arguments, input: input).exit_code == 0
    expect Peers.accepted == ["b 899.00", "c 899.00"]
  })
}

test "the rules hold through a day's trade with prices that end in 9" (
  story: [Turnover; 14],
  is_flaky: Bool,
) {
  set_time_limit(120s)
  shop = Shop { ..two_models, follow_stock: true, pricing: nines }
  with_shop(shop, () => trade_following_stock(story, is_flaky))
}

// ## The seller's own name

test "once the seller's name is corrected, its own offer from an earlier run isn't beaten" {
  with_shop(Shop { ..pair, seller: "Drugie Zycie" }, () => {
    expect run_command(arguments, input: offer("Drugie Życie", item_b, 800)).exit_code == 0
    expect Peers.accepted == ["c 779.00", "b 799.00"]

    change_settings(Shop { ..pair, seller: "Drugie Życie" })
    input = each(offer("Drugie Życie", item_b, 799), "")
    expect run_command(arguments, input: input).exit_code == 0
    expect Peers.accepted[2..] == ["b 950.00", "c 900.00"]
  })
}

test "it starts with a padded name or a daily limit, but not a blank name or a period of 0" {
  (shop, complaint) = each(
    (Shop { ..two_models, seller: " Drugie Życie " }, ""),
    (Shop { ..two_models, seller: " " }, "seller"),
    (Shop { ..two_models, per: 24h }, ""),
    (Shop { ..two_models, per: 0s }, "per_seconds"),
  )
  with_shop(shop, () => {
    run = run_command(arguments)
    expect run.exit_code == (if complaint == "" { 0 } else { 2 }) and run.stderr.contains(complaint)
  })
}

// ## Confirmed edits that don't stick

test "a listing is rested if the marketplace confirms its price, but drops the grosze" {
  with_shop(Shop { items: [Item { ..item_b, costs: [860.5] }] }, () => {
    Peers.drops_grosze = true
    process = warmed_up()
    wait(1m)
    expect Peers.accepted == List.filled(4, "b 1000.55")
    expect process.stderr() == "repricer: b can't be repriced: its edits keep having no effect\n"

    for (time, edits) in [(9m + 30s, 4), (30s, 5), (19m + 30s, 5), (1m, 6)] {
      wait(time)
      expect Peers.accepted.size == edits
    }
  })
}

test "a listing whose confirmed cuts aren't made is rested, and the better one goes back" {
  with_shop(pair, () => {
    Peers.ignoring.add("c")
    Peers.order.clear()  // A false confirmation can leave prices out of order.
    process = warmed_up()
    process.type_text(offer("r", item_b, 755))
    wait(1m)
    expect sent_prices().map(sent => "{sent.id} {sent.price}")
      == ["c 734.00", "b 754.00", "c 734.00", "c 734.00", "b 950.00"]
    expect process.stderr() == "repricer: c can't be repriced: its edits keep having no effect\n"
  })
}

test "a run whose feed has ended doesn't wait to see whether a confirmed edit stuck" {
  with_shop(Shop { items: [item_b] }, () => {
    Peers.ignoring.add("b")
    expect run_command(arguments, input: offer("r", item_b, 755))
      == CommandResult { stdout: "b: 950.00 -> 754.00 confirmed: to beat r at 755.00\n" }
  })
}

// ## A machine that's switched off

test "spent edits come back on a machine that's switched off every night" {
  set_time_limit(120s)
  with_program(main_since_boot, Shop { ..pair, edits: 2, per: 24h }, () => {
    for day in 1..=3 {
      wait(1m)
      process = warmed_up()
      if day == 1 {
        process.type_text(offer("r", item_b, 755))
        wait(5s)
        buy("b", 800)
      }

      wait(if day < 3 { 9h } else { 5h + 55m })
      expect Peers.accepted == ["c 734.00", "b 754.00"]
      if day == 3 { wait(5m) }
      process.signal(:term)
      expect process.wait_for_exit(5s) == 0
      switch_off_for(15h - 1m)
    }

    expect Peers.accepted[2..] == ["b 950.00", "c 900.00"]
  })
}

type Ending = stopped | token_refused | killed | power_cut

data Shift {
  delay: Level,  // how long the machine is on before the program starts
  length: Level,
  is_ledger_bad: Bool,
  ending: Ending,
  is_switched_off: Bool,
  date_change: Level?,
}

// Returns how much of the run has to count.
fn work(shift: Shift) -> Duration {
  wait(30s * shift.delay)
  (began, ledger) = (scenarios.now(), ledger_file())
  process = start_command(arguments)
  wait(100ms)
  if shift.is_ledger_bad { write_file("ledger.jsonl", ledger + "oops\n") }
  wait(19s * shift.length)
  match shift.ending {
    :stopped => process.signal(:term)
    :token_refused => Peers.is_reading_refused = true
    :killed => process.signal(:kill)
    :power_cut => power_loss()
  }

  is_crash = shift.ending is :killed | :power_cut
  if not is_crash {
    expect process.wait_for_exit(11s) == if shift.ending is :stopped { 0 } else { 3 }
  }

  length = Duration.from_ms(scenarios.now() - began)

  Peers.is_reading_refused = false
  write_file("ledger.jsonl", ledger)
  if shift.is_switched_off { switch_off_for(1s) }
  if shift.date_change is some(level) { move_date(1h * (level - 4)) }
  if is_crash { max(length - 1m, 0s) } else { length }
}

test "a wait is over once the program has run that long, and no sooner, however its runs end" (
  shifts: [Shift; 4],
  is_429: Bool,
) {
  set_time_limit(120s)
  shop = Shop { items: [item_b], edits: if is_429 { 100 } else { 1 }, per: 10m }
  with_program(main_since_boot, shop, () => {
    path = "/listings/b/price"
    if is_429 {
      headers: List<(Text, Text)> = [("retry-after", "600")]
      set_peer_behavior("market", Behavior { path, response: :status(429), headers })
    }

    first = warmed_up()
    first.type_text(offer("Ann", item_b, 800))
    wait(2s)
    first.signal(:term)
    expect first.wait_for_exit(1s) == 0
    set_peer_behavior("market", Behavior { path }, optional: true)
    buy("b", 900)

    var left = 10m
    for shift in shifts { left -= work(shift) }
    _last = warmed_up()
    wait(max(left - 30s, 0s))
    calls = Checkpoint {}.outgoing_calls("POST")
    expect calls.size == 2 and calls[1].at - calls[0].at >= 600_000
  })
}

// ## Limits that README.md gives

test "an offer is ignored if it leaves no room for the gap over a worse phone's floor" {
  with_shop(pair, () => {
    expect run_command(arguments, input: offer("r", item_b, 515)) == CommandResult {}
    expect sent_edits().is_empty()
  })
}

test "a sold-out listing's cost goes by the ledger's last sale, and not by the dates" {
  is_dear_one_last = each(true, false)
  with_shop(Shop { items: [Item { ..item_c, costs: [] }, item_b] }, () => {
    sales = [(400, "2027-01-08"), (700, "2026-06-01")]
    for (cost, date) in if is_dear_one_last { sales } else { [sales[1], sales[0]] } {
      buy("c", Amount(cost))
      sell("c", date)
    }

    run = run_command(arguments, input: offer("r", item_b, 755))
    expect run is CommandResult { exit_code: 0, stderr: "", .. }
    expect Peers.accepted == if is_dear_one_last { [] } else { ["c 734.00", "b 754.00"] }
  })
}

test "a phone's purchase that's repeated after its sale puts it back on sale" {
  with_shop(Shop { ..pair, follow_stock: true }, () => {
    Peers.hidden.add("c")
    repaired = Phone { ..Peers.shelf[0], cost: 450 }
    sell("c")
    enter_purchase(repaired)
    expect run_command(arguments) == CommandResult {
      stdout: "c: off sale -> 900.00 confirmed: the list price, since no offer that we could beat "
        + "is lower\n",
    }
  })
}

test "with end_in_9, a worse phone's floor can get a listing cut during a pause" {
  with_shop(pair, () => {
    for price in [785, 775, 765, 755] {
      run = run_command(arguments, input: offer("r", item_b, Amount(price)))
      expect run is CommandResult { exit_code: 0, stderr: "", .. }
      expect run.stdout.contains("not following r") == (price == 755)
    }

    expect Peers.prices["c"] == 744 and Peers.prices["b"] == 764
    buy("c", 625)
    change_settings(Shop { ..pair, pricing: nines })
    expect run_command(arguments, input: offer("r", item_b, 755)) == CommandResult {
      stdout: "c: 744.00 -> 749.00 confirmed: the lowest price that covers the cost, the fees and "
        + "the minimum margin\n"
        + "b: 764.00 -> 759.00 confirmed: to stay above c\n",
    }
  })
}

// ## Starting up

test "it doesn't start without a data folder" {
  with_shop(two_models, () => {
    run = run_command("--shop shop.json --ledger ledger.jsonl")
    expect run.exit_code == 2 and run.stdout == "" and run.stderr.contains("--data")
  })
}

test "it doesn't start if two listings share an id or a product" {
  (second, complaint) = each(
    (Item { ..item_c, id: "b" }, "two listings have the id b"),
    (Item { ..item_b, id: "other", model: " IPHONE 13" }, "are the same model, storage and grade"),
  )
  with_shop(Shop { items: [item_b, second] }, () => {
    run = run_command(arguments)
    expect run.exit_code == 2 and run.stdout == "" and run.stderr.contains(complaint)
  })
}

test "it doesn't start with a setting that it doesn't know" {
  with_shop(Shop { ..pair, pricing: Settings { raw: [`"under_cut": 1`] } }, () => {
    run = run_command(arguments)
    expect run.exit_code == 2 and run.stdout == "" and run.stderr.contains("under_cut")
  })
}
