// Reading our own prices from the marketplace.
import server/scenarios {
  Behavior, CommandResult, Peers, run_command, set_disk_fault, set_peer_behavior, start_command,
  wait,
}
import ../money { Amount }
import ./setup/market { Market }
import ./setup/seller { arguments, buy, finish, sent_prices, warmed_up, with_shop }
import ./setup/shops {
  Item, Shelf, Shop, big, fair, good, id_of, item_b, item_c, nine, offer, pair, px7, two_models,
}

with scenarios, Peers = Market {}

test "a price that was changed by hand is noticed and mended" {
  with_shop(two_models, () => {
    process = warmed_up()
    Peers.prices["fair"] = 2000
    wait(15s)
    expect Peers.accepted == ["fair 900.00"]
    expect finish(process) == 0
  })
}

test "a listing that's off sale is left alone and left out, with no warning" {
  costs: List<Amount> = each([], [400], [900])
  items: List<Item> = [Item { ..item_c, costs }, item_b]
  with_shop(Shop { items }, () => {
    Peers.hidden.add("c")
    Peers.are_hidden_prices_null = each(true, false)
    expect run_command(arguments, input: offer("Ann", item_b, 700))
      == CommandResult { stdout: "b: 950.00 -> 699.00 confirmed: to beat ann at 700.00\n" }
  })
}

// ## Old and slow readings

test "no edit begins on a reading that's over a minute old, even to mend a floor" {
  with_shop(Shop { items: [Item { ..item_c, list_price: 700 }, item_b, px7] }, () => {
    process = warmed_up()
    Peers.do_readings_fail = true
    Peers.prices["c"] = 900
    wait(61s)
    process.type_text(offer("Ann", item_b, 800))
    buy("px7", 952)
    wait(1m)
    expect sent_prices().is_empty()
    expect process.stderr().count("no edits until our prices can be read again") == 1

    Peers.do_readings_fail = false
    wait(11s)
    expect Peers.accepted == ["px7 1100.00", "c 700.00", "b 799.00"]
    expect finish(process) == 0
  })
}

test "when the feed ends on an old reading, the run waits only if it has an edit to make" {
  with_shop(two_models, () => {
    process = warmed_up()
    Peers.do_readings_fail = true
    wait(61s)
    has_work = each(true, false)
    if has_work { process.type_text(offer("Ann", fair, 801)) }
    expect finish(process) == if has_work { none } else { 1 }

    Peers.do_readings_fail = false
    if has_work {
      expect process.wait_for_exit(11s) == 0 and Peers.accepted == ["fair 800.00"]
    }
  })
}

test "a slow reading doesn't replace a price that was confirmed meanwhile" {
  with_shop(two_models, () => {
    process = warmed_up()
    process.type_text(offer("Ann", fair, 801))
    wait(5s)

    // The next reading is asked for at 40 s, and arrives at 48 s with the fair phone still at 800.
    Peers.reading_delay_ms = 8000
    wait(5s)
    process.type_text(offer("Ann", fair, 891))
    wait(8s)
    process.type_text(offer("Ann", fair, 801) + offer("Ann", good, 851))
    expect finish(process) == 0
    expect Peers.accepted == ["fair 800.00", "fair 890.00", "fair 800.00", "good 850.00"]
  })
}

test "an answer that comes while the disk is slow isn't taken for an earlier one" {
  with_shop(two_models, () => {
    process = warmed_up()
    process.type_text(offer("Ann", fair, 801))
    for price in [1090, 1080, 1070] {
      process.type_text(offer("Bot", big, Amount(price)))
      wait(2s)
    }

    // This edit is sent at 98 s and lands after 100 s. The reading from 100 s arrives after that.
    wait(61s)
    slow = Behavior { path: "/listings/fair/price", response: :slow(2500ms) }
    set_peer_behavior("market", slow)
    Peers.reading_delay_ms = 3000
    process.type_text(offer("Ann", fair, 891))
    wait(1500ms)

    // Both replies come while the pause is being written to the log.
    set_disk_fault(:slow(5s))
    cuts = offer("Ann", fair, 801) + offer("Ann", good, 851)
    process.type_text(cuts + offer("Bot", big, 1060))
    wait(1s)
    set_disk_fault(:ok)
    set_peer_behavior("market", Behavior { path: "/listings/fair/price" })
    expect finish(process) == 0 and process.stdout().contains("not following bot")
    expect Peers.accepted[4..] == ["fair 890.00", "fair 800.00", "good 850.00"]
  })
}

// ## Unusable prices

type Sequel = feed_ends | price_is_back | listing_is_gone

test "a listing with no price holds up its own model until it has one, and nothing else" {
  with_shop(Shop { items: [item_c, item_b, px7] }, () => {
    Peers.unpriced = Set.of(["c", "case-1"])
    process = warmed_up()
    process.type_text(offer("Ann", item_b, 800) + offer("Ann", px7, 700))
    wait(1m)
    expect Peers.accepted == ["px7 699.00"]
    expect process.stderr()
      == "repricer: c has no usable price on the marketplace, so no "
        + "listing of its model is edited\n"

    match each(Sequel.all) {
      :feed_ends => expect finish(process) == 1 and Peers.accepted.size == 1
      :price_is_back => {
        Peers.unpriced.swap_remove("c")
        wait(12s)
        expect Peers.accepted[1..] == ["c 779.00", "b 799.00"]
        expect finish(process) == 0
      }
      :listing_is_gone => {
        Peers.unpriced.swap_remove("c")
        Peers.prices.swap_remove("c")
        Peers.order.clear()
        wait(12s)
        expect Peers.accepted[1..] == ["b 799.00"]
      }
    }
  })
}

test "a listing that's in a reading twice has a usable price only if both entries agree" {
  (first, second) = each((900, 700), (700, 900), (900, 900))
  with_shop(pair, () => {
    Peers.strays = ["\{\"id\":\"c\",\"price\":{first}}"]
    Peers.unpriced.add("c")
    Peers.no_price = ",\"price\":{second}"
    run = run_command(arguments, input: offer("r", item_b, 755))
    if first == second {
      expect run.exit_code == 0 and Peers.accepted == ["c 734.00", "b 754.00"]
    } else {
      expect run == CommandResult {
        exit_code: 1,
        stderr: "repricer: c has no usable price on the marketplace, so no listing of its model is "
          + "edited\n",
      }
    }
  })
}

table Flaw | text: Str {
  null     | `,"price":null`
  missing  | ""
  words    | `,"price":"ask us"`
  negative | `,"price":-1`
  huge     | `,"price":1e99`
  too_fine | `,"price":9.999`
  nested   | `,"price":{"amount":900}`
  repeated | `,"price":1,"price":2`
}

table Stray | entry: Str {
  flawed    | `{"id":"case-1","price":[],"price":null}`
  priceless | `{"id":"case-1"}`
  numbered  | `{"id":7,"price":5}`
  nameless  | `{"price":5}`
  empty     | "null"
}

test "whatever else a reading has, just the models with all their prices are repriced" (
  unpriced: List<Shelf>,
  flaw: Flaw,
  strays: List<Stray>,
) {
  with_shop(two_models, () => {
    Peers.unpriced = Set.of(unpriced.map(shelf => id_of(shelf)))
    Peers.no_price = flaw.text
    Peers.strays = strays.map(stray => Text(stray.entry))
    process = start_command(arguments)
    process.type_text(offer("Ann", fair, 801) + offer("Ann", nine, 1001))
    expect finish(process) == if unpriced.is_empty() { 0 } else { 1 }

    expect Peers.accepted.has("fair 800.00") == unpriced.all(shelf => shelf >= 4)
    expect Peers.accepted.has("nine 1000.00") == unpriced.all(shelf => shelf < 4)
    expect process.stderr().lines().size == Peers.unpriced.size
    for id in Peers.unpriced {
      expect process.stderr().contains(" {id} has no usable price")
    }
  })
}
