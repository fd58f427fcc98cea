// Following the seller's purchases and sales.
import server/scenarios { CommandResult, Peers, run_command, start_command, wait, write_file }
import ../money { Amount }
import ./setup/market { Market, Phone }
import ./setup/seller {
  arguments, buy, correct, enter_purchase, finish, ledger_file, purchase, replace_ledger, sell,
  sent_prices, warmed_up, with_shop,
}
import ./setup/shops { Item, Shop, fair, item_b, item_c, offer, pair, two_models }

with scenarios, Peers = Market {}

test "a cut isn't sent under the floor of a phone that was entered since the last round" {
  with_shop(two_models, () => {
    process = warmed_up()
    wait(500ms)
    process.type_text(offer("Ann", fair, 801))
    if each(true, false) { buy("fair", 768) } else { correct("fair", 768) }
    wait(15s)
    expect finish(process) == 0 and Peers.accepted.is_empty()
  })
}

test "a sold-out listing's cost goes by the ledger's last sale, and not by the dates" {
  is_dear_one_last = each(true, false)
  with_shop(Shop { items: [Item { ..item_c, costs: [] }, item_b] }, () => {
    sales = [(400, "2027-01-08"), (700, "2026-06-01")]
    for (cost, date) in if is_dear_one_last { sales } else { [sales[1], sales[0]] } {
      buy("c", Amount(cost))
      sell("c", date)
    }

    run = run_command(arguments, input: offer("r", item_b, 755))
    expect run is CommandResult { exit_code: 0, stderr: "", .. }
    expect Peers.accepted == if is_dear_one_last { [] } else { ["c 734.00", "b 754.00"] }
  })
}

test "a phone's purchase that's repeated after its sale puts it back on sale" {
  with_shop(Shop { ..pair, follow_stock: true }, () => {
    Peers.hidden.add("c")
    repaired = Phone { ..Peers.shelf[0], cost: 450 }
    sell("c")
    enter_purchase(repaired)
    expect run_command(arguments) == CommandResult {
      stdout: "c: off sale -> 900.00 confirmed: the list price, since no offer that we could beat "
        + "is lower\n",
    }
  })
}

// ## A ledger that can't be trusted

test "nothing is sent while a purchase is only half written" {
  with_shop(two_models, () => {
    process = warmed_up()
    opening = ledger_file()
    dear = purchase(Phone { serial: 7, listing: "fair", cost: 768 })
    write_file("ledger.jsonl", opening + dear[..dear.size - 3])
    process.type_text(offer("Ann", fair, 801))
    wait(1m)
    expect process.stderr().count("no edits until the ledger can be read: line 7") == 1

    write_file("ledger.jsonl", opening + dear)
    expect finish(process) == 0 and Peers.accepted.is_empty()
  })
}

test "nothing is sent from a ledger that's rewritten in place, until it's restored or replaced" {
  with_shop(Shop { items: [Item { ..item_b, price: 989.14, costs: [400, 850] }] }, () => {
    rival = offer("Ann", item_b, 600)
    var process = warmed_up()
    process.type_text(rival)
    whole = ledger_file()
    first_line = purchase(Peers.shelf[0])
    write_file("ledger.jsonl", first_line)
    wait(1m)
    expect sent_prices().is_empty()
    expect process.stderr()
      == "repricer: no edits until the ledger can be read: it was rewritten "
        + "in place. Restore what it began with, rename a new file over it, or restart the repricer\n"

    way_out = each("restore", "rename", "restart")
    if way_out == "restore" {
      write_file("ledger.jsonl", whole)
      sell("b")
    } else if way_out == "rename" {
      _ = Peers.shelf.pop()
      replace_ledger(first_line)
    } else {
      _ = Peers.shelf.pop()
      process.signal(:kill)
      process = start_command(arguments)
      process.type_text(rival)
    }

    expect finish(process) == 0 and Peers.accepted == ["b 599.00"]
  })
}
