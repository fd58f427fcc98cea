// Edits that are refused or lost, or have no effect.
import server/scenarios { Behavior, CommandResult, Peers, run_command, set_peer_behavior, wait }
import ./setup/market { Market }
import ./setup/seller { arguments, finish, sent_prices, warmed_up, with_shop }
import ./setup/shops { Item, Shop, fair, good, item_b, offer, pair, px7, s22, two_models }

with scenarios, Peers = Market {}

test "a refused edit ends its group, and is reported" {
  with_shop(two_models, () => {
    set_peer_behavior("market", Behavior { path: "/listings/fair/price", response: :status(422) })
    expect run_command(arguments, input: offer("Ann", good, 801)) == CommandResult {
      exit_code: 1,
      stdout: "fair: 900.00 -> 780.00 refused: to stay below good\n",
      stderr: "repricer: fair can't be repriced: the marketplace refused its last price\n",
    }

    expect Peers.accepted.is_empty()
  })
}

test "an edit that takes effect after an error isn't overtaken, even by the next run" {
  with_shop(two_models, () => {
    process = warmed_up()
    set_peer_behavior("market", Behavior { path: "/listings/fair/price", response: :late(25s) })
    process.type_text(offer("Ann", fair, 801))
    wait(2s)
    expect process.stdout().contains("unconfirmed")

    // The first edit has to land before the one that takes it back.
    set_peer_behavior("market", Behavior { path: "/listings/fair/price" })
    higher = offer("Ann", fair, 881)
    if each(true, false) {
      process.signal(:kill)
      expect run_command(arguments, input: higher).exit_code == 0
    } else {
      process.type_text(higher)
      expect finish(process) == 0
    }

    expect Peers.accepted == ["fair 800.00", "fair 880.00"]
  })
}

test "a listing whose edits all fail is rested for longer and longer, and others get their turn" {
  set_time_limit(120s)
  with_shop(Shop { items: [px7, s22], edits: 1, per: 12s, settle: 1s }, () => {
    set_peer_behavior("market", Behavior { path: "/listings/px7/price", response: :status(500) })
    process = warmed_up()
    process.type_text(offer("Ann", px7, 700) + offer("Ann", s22, 900))
    wait(1m)
    expect sent_prices().map(sent => "{sent.id} {sent.price}")
      == ["px7 699.00", "px7 699.00", "px7 699.00", "s22 899.00"]
    expect process.stderr() == "repricer: px7 can't be repriced: its edits keep having no effect\n"

    for (time, edits) in [(9m, 4), (1m, 5), (19m + 30s, 5), (1m, 6)] {
      wait(time)
      expect sent_prices().size == edits
    }

    expect finish(process) == 1
  })
}

// ## Confirmed edits that don't stick

test "a listing is rested if the marketplace confirms its price, but drops the grosze" {
  with_shop(Shop { items: [Item { ..item_b, costs: [860.5] }] }, () => {
    Peers.drops_grosze = true
    process = warmed_up()
    wait(1m)
    expect Peers.accepted == List.filled(4, "b 1000.55")
    expect process.stderr() == "repricer: b can't be repriced: its edits keep having no effect\n"

    for (time, edits) in [(9m + 30s, 4), (30s, 5), (19m + 30s, 5), (1m, 6)] {
      wait(time)
      expect Peers.accepted.size == edits
    }
  })
}

test "a listing whose confirmed cuts aren't made is rested, and the better one goes back" {
  with_shop(pair, () => {
    Peers.ignoring.add("c")
    Peers.order.clear()  // A false confirmation can leave prices out of order.
    process = warmed_up()
    process.type_text(offer("r", item_b, 755))
    wait(1m)
    expect sent_prices().map(sent => "{sent.id} {sent.price}")
      == ["c 734.00", "b 754.00", "c 734.00", "c 734.00", "b 950.00"]
    expect process.stderr() == "repricer: c can't be repriced: its edits keep having no effect\n"
  })
}

test "a run whose feed has ended doesn't wait to see whether a confirmed edit stuck" {
  with_shop(Shop { items: [item_b] }, () => {
    Peers.ignoring.add("b")
    expect run_command(arguments, input: offer("r", item_b, 755))
      == CommandResult { stdout: "b: 950.00 -> 754.00 confirmed: to beat r at 755.00\n" }
  })
}
