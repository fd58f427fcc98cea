// Listings that follow stock.
import server/scenarios {
  Behavior, CommandResult, HostProcess, Peers, run_command, set_peer_behavior, start_command, wait,
}
import ../money { Amount }
import ./setup/market { Market }
import ./setup/seller {
  Sent, arguments, buy, finish, log_file, sell, sent_edits, warmed_up, with_shop,
}
import ./setup/shops { Item, Shop, dear_c, following_stock, item_b, item_c, offer }

with scenarios, Peers = Market {}

// ## Taking off

test "a sold-out listing is taken off sale, and then the better one follows its rival" {
  costs: List<Amount> = each([760], [999_999], [])
  with_shop(following_stock(Item { ..item_c, costs }), () => {
    sell("c")
    expect run_command(arguments, input: offer("Ann", item_b, 700)) == CommandResult {
      stdout: "c: 900.00 -> off sale confirmed: no phone in stock\n"
        + "b: 950.00 -> 699.00 confirmed: to beat ann at 700.00\n",
    }

    expect Peers.arrivals[1] - Peers.arrivals[0] >= 200ms
    expect log_file().contains(`"listing":"c","from":900.00,"to":null,`)
    expect run_command(arguments) == CommandResult {}
  })
}

test "a sold-out listing that doesn't follow stock stays on sale" {
  with_shop(following_stock(Item { ..item_c, costs: [760], follow_stock: false }), () => {
    sell("c")
    expect run_command(arguments, input: offer("Ann", item_b, 700)) == CommandResult {}
  })
}

test "a listing that can't be taken off is rested, and the order still counts it" {
  costs: List<Amount> = each([760], [])
  with_shop(following_stock(Item { ..item_c, costs }), () => {
    sell("c")
    is_refused = each(true, false)
    response = if is_refused { 422 } else { 500 }
    set_peer_behavior("market", Behavior { path: "/listings/c/hide", response: :status(response) })
    run = run_command(arguments, input: offer("Ann", item_b, 700))
    cause = if is_refused {
      "the marketplace refused to hide it"
    } else {
      "its edits keep having no effect"
    }

    expect run.exit_code == 1 and run.stderr == "repricer: c can't be taken off sale: {cause}\n"
    expect sent_edits()
      == List.filled(if is_refused { 1 } else { 3 }, Sent { id: "c", action: "hide", price: none })
  })
}

test "listings are taken off in the shop file's order, unless one is in the way of a floor" {
  items: List<Item> = [
    Item { ..item_c, costs: [], id: "px7-best", model: "Pixel 7", grade: :like_new },
    Item { ..item_c, costs: [], id: "s22", model: "Galaxy S22" },
    Item { ..item_c, costs: [], id: "px7-fair", model: "Pixel 7" },
    Item { ..item_b, costs: [] },
    Item { ..item_c, costs: [860] },
  ]
  with_shop(Shop { items, edits: 1, per: 5s, follow_stock: true }, () => {
    expect run_command(arguments) is CommandResult { exit_code: 0, stderr: "", .. }
    expect Peers.accepted
      == ["b off sale", "c 1000.00", "px7-best off sale", "s22 off sale", "px7-fair off sale"]
  })
}

test "scarce edits go to a floor, then to taking off, and then to the highest stake" {
  edits = each(1..=4)
  phone = Item { id: "px8", model: "Pixel 8", grade: :good, list_price: 1000 }
  items: List<Item> = [
    phone,
    Item { ..phone, id: "ip14", model: "iPhone 14" },
    Item { ..phone, id: "s22", model: "Galaxy S22", costs: [] },
    Item { ..phone, id: "px7", model: "Pixel 7", costs: [950] },
  ]
  with_shop(Shop { items, edits, per: 1h, follow_stock: true }, () => {
    Peers.hidden.add("ip14")
    process = start_command(arguments)
    process.type_text(offer("Ann", phone, 700))
    wait(2m)
    wanted: List<Text> = ["px7 1097.83", "s22 off sale", "ip14 1000.00", "px8 699.00"]
    expect Peers.accepted.sorted() == wanted[..edits].sorted()
  })
}

// ## Bringing back

// Leaves c off sale, and b at 699.
fn taken_off() -> HostProcess {
  sell("c")
  process = warmed_up()
  process.type_text(offer("Ann", item_b, 700))
  wait(3s)
  expect Peers.accepted == ["c off sale", "b 699.00"]
  process
}

test "a listing comes back in one call when it has a phone again" {
  with_shop(following_stock(dear_c), () => {
    process = taken_off()
    buy("c", 400)
    wait(2s)
    expect finish(process) == 0 and process.stderr() == ""
    expect process.stdout().lines()[2..] == ["c: off sale -> 679.00 confirmed: to stay below b"]
    expect sent_edits()[2..] == [Sent { id: "c", action: "show", price: 679 }]
  })
}

test "a listing with a dear phone comes back once the better one's rise is confirmed" {
  with_shop(following_stock(dear_c), () => {
    process = taken_off()
    buy("c", 760)
    expect finish(process) == 0 and Peers.accepted[2..] == ["b 950.00", "c 900.00"]
    expect Peers.arrivals[3] - Peers.arrivals[2] >= 200ms and Peers.hidden.is_empty()
  })
}

test "a listing that may have come back isn't undercut by a better one, even after a crash" {
  with_shop(following_stock(dear_c), () => {
    var process = taken_off()
    path = "/listings/c/show"
    is_killed = each(false, true)
    set_peer_behavior("market", Behavior {
      path,
      response: if is_killed { :slow(5s) } else { :late(1ms) },
    })

    buy("c", 400)
    wait(1s)
    expect sent_edits().size == 3
    if is_killed {
      process.signal(:kill)
      process = start_command(arguments)
    }

    process.type_text(offer("Ann", item_b, 650))
    process.close_input()
    wait(28s)
    expect Peers.accepted[2..] == ["c 679.00"]
    expect process.wait_for_exit(1m) == 0
    expect Peers.accepted[3..] == ["c 629.00", "b 649.00"]
    expect sent_edits()[2..].map(sent => sent.action) == ["show", "price", "price"]
  })
}

test "a listing comes back under one that can't be edited, or stays off with a warning" {
  cost = each(400, 760, 999_999)
  items: List<Item> = [
    Item { ..item_c, costs: [Amount(cost)] },
    Item { ..item_b, price: 800, costs: [], follow_stock: false },
  ]
  with_shop(Shop { items, follow_stock: true }, () => {
    Peers.hidden.add("c")
    Peers.are_hidden_prices_null = true
    run = run_command(arguments)
    expect run.exit_code == 1 and run.stderr.contains("b can't be repriced")
    expect run.stderr.contains("c can't be brought back") == (cost > 400)
    expect sent_edits().map(sent => sent.price) == if cost > 400 { [] } else { [780] }
  })
}

test "no relative stays out of its place for a listing that's resting off sale" {
  with_shop(following_stock(dear_c), () => {
    process = taken_off()
    Peers.refusing.add("c")
    buy("c", 760)
    expect finish(process) == 1 and Peers.accepted[2..] == ["b 950.00", "b 699.00"]
    expect process.stderr()
      == "repricer: c can't be brought back: the marketplace refused its last price\n"
  })
}
