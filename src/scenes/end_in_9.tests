// Prices that end in 9.
import server/scenarios { CommandResult, Peers, run_command, wait }
import ../money { Amount }
import ./setup/market { Market }
import ./setup/seller { Sent, arguments, finish, log_file, sell, sent_edits, warmed_up, with_shop }
import ./setup/shops { Item, Settings, Shop, item_b, item_c, nines, offer, pair }

with scenarios, Peers = Market {}

test "with end_in_9, a rival is beaten by the nearest price that ends in 9" {
  with_shop(Shop { ..pair, pricing: nines }, () => {
    process = warmed_up()
    for price in [755, 750] {
      process.type_text(offer("r", item_b, Amount(price)))
      wait(5s)
      expect process.stdout()
        == "c: 900.00 -> 729.00 confirmed: to stay below b\n"
          + "b: 950.00 -> 749.00 confirmed: to beat r at 755.00\n"
    }

    expect log_file()
      .contains(`"from":950.00,"to":749.00,"cost":400.00,"reason":"to beat r at 755.00"`)
    process.type_text(offer("r", item_b, 749.99))
    expect finish(process) == 0 and Peers.accepted[2..] == ["c 719.00", "b 739.00"]
  })
}

test "without end_in_9, nothing is rounded" {
  with_shop(Shop { ..pair, pricing: each(Settings {}, Settings { end_in_9: false }) }, () => {
    expect run_command(arguments, input: offer("r", item_b, 755)).exit_code == 0
    expect Peers.accepted == ["c 734.00", "b 754.00"]
  })
}

test "with end_in_9, the gap is measured from the better phone's rounded price" {
  with_shop(Shop { ..pair, pricing: Settings { ..nines, grade_gap: 25 } }, () => {
    expect run_command(arguments, input: offer("r", item_b, 759)).exit_code == 0
    expect Peers.accepted == ["c 719.00", "b 749.00"]
  })
}

test "with end_in_9, a price is sent for its ending only if that's worth an edit" {
  case: (Amount?, Amount, Str) =
    each((none, 950, ""), (0, 950, "b 949.00, c 899.00"), (none, 1000, "b 949.00"))
  (min_stake, price, wanted) = case
  shop = Shop {
    items: [item_c, Item { ..item_b, price }],
    pricing: Settings { ..nines, min_stake },
  }

  with_shop(shop, () => {
    expect run_command(arguments).exit_code == 0
    expect Peers.accepted.sorted().join(", ") == wanted
  })
}

test "with end_in_9, a listing comes back at a price that ends in 9" {
  with_shop(Shop { ..pair, follow_stock: true, pricing: nines }, () => {
    Peers.hidden.add("c")
    expect run_command(arguments).exit_code == 0
    expect sent_edits() == [Sent { id: "c", action: "show", price: 899 }]
  })
}

test "with end_in_9, the floor and the order outrank rounding down" {
  with_shop(Shop { items: [Item { ..item_c, costs: [860] }, item_b], pricing: nines }, () => {
    expect run_command(arguments) == CommandResult {
      stdout: "b: 950.00 -> 1019.00 confirmed: to stay above c\n"
        + "c: 900.00 -> 1009.00 confirmed: the lowest price that covers the cost, the fees and the "
        + "minimum margin\n",
    }
  })
}

test "with end_in_9, the seller is told if no such price covers a floor and keeps the order" {
  shop = Shop {
    items: [Item { ..item_c, costs: [860] }, Item { ..item_b, costs: [], price: 1005 }],
    pricing: nines,
  }

  with_shop(shop, () => {
    run = run_command(arguments)
    expect run.exit_code == 1 and run.stderr.contains("c is under its floor")
    expect sent_edits().is_empty()
  })
}

test "with end_in_9, an offer is ignored if no such price at or under it covers the floor" {
  case: (Amount, List<Amount>, List<Text>) = each(
    (950, [505], []),
    (950, [508.99], []),
    (950, [505, 900], ["b 899.00"]),
    (509, [505], ["b 949.00"]),
    (950, [509], ["b 509.00"]),
  )
  (price, asked, wanted) = case
  with_shop(Shop { items: [Item { ..item_b, price }], pricing: nines }, () => {
    input = asked.map(one => offer("r{one}", item_b, one)).join("")
    expect run_command(arguments, input: input).exit_code == 0 and Peers.accepted == wanted
  })
}

test "with end_in_9, an offer is ignored if no such price at or under it clears a worse phone" {
  shop = Shop {
    items: [Item { ..item_c, costs: [], price: 745 }, item_b],
    pricing: Settings { ..nines, grade_gap: 0 },
  }

  with_shop(shop, () => {
    expect run_command(arguments, input: offer("r", item_b, 748)) == CommandResult {
      exit_code: 1,
      stderr: "repricer: c can't be repriced: the ledger has no cost for it\n",
    }
  })
}

test "with end_in_9, an offer that's ignored has no bearing on the worse phones" {
  item_a = Item { id: "a", grade: :very_good, list_price: 1000 }
  items: List<Item> = [
    Item { ..item_c, price: 500 },
    Item { ..item_b, costs: [403], price: 500 },
    item_a,
  ]
  with_shop(Shop { items, pricing: Settings { ..nines, grade_gap: 0 } }, () => {
    sell("b")
    input = each(offer("r", item_a, 502), "")
    expect run_command(arguments, input: input).exit_code == 0
    expect Peers.accepted == ["b 899.00", "c 899.00"]
  })
}
