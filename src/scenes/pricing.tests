// Which prices are sent, and in what order.
import server/scenarios { CommandResult, Peers, run_command, start_command, wait }
import ../money { Amount }
import ./setup/market { Market }
import ./setup/seller {
  arguments, buy, change_settings, finish, log_file, sent_edits, sent_prices, warmed_up, with_shop,
}
import ./setup/shops { Item, Shop, best, big, fair, item_b, item_c, offer, pair, px7, two_models }

with scenarios, Peers = Market {}

// ## Following offers

test "a cut goes down the grades in order, with a reason for each price" {
  with_shop(two_models, () => {
    run = run_command(arguments, input: offer("Ann", best, 990) + offer("Ann", best, 801))
    expect run == CommandResult {
      stdout: "fair: 900.00 -> 740.00 confirmed: to stay below good\n"
        + "good: 950.00 -> 760.00 confirmed: to stay below best\n"
        + "best: 1000.00 -> 800.00 confirmed: to beat ann at 801.00\n",
    }

    expect sent_prices().map(sent => "{sent.id} {sent.price}") == Peers.accepted
    expect log_file().lines().size == 6
    expect log_file().contains(
      `"listing":"best","from":1000.00,"to":800.00,"cost":420.00,"reason":"to beat ann at 801.00"`
    )
  })
}

test "edits that don't depend on each other are sent at the same time" {
  with_shop(two_models, () => {
    input = offer("Ann", best, 981) + offer("Ann", big, 1051)
    expect run_command(arguments, input: input).exit_code == 0
    expect Peers.accepted.sorted() == ["best 980.00", "big 1050.00", "good 940.00"]
    expect Peers.arrivals[2] - Peers.arrivals[0] < 200ms
  })
}

test "offers are gathered before the first edit" {
  with_shop(two_models, () => {
    process = start_command(arguments)
    for price in reverse 800..820 {
      process.type_text(offer("Ann", fair, Amount(price)))
      wait(1s)
    }

    wait(15s)
    expect Peers.accepted == ["fair 799.00"]
    expect finish(process) == 0
  })
}

test "an offer is ignored if it leaves no room for the gap over a worse phone's floor" {
  with_shop(pair, () => {
    expect run_command(arguments, input: offer("r", item_b, 515)) == CommandResult {}
    expect sent_edits().is_empty()
  })
}

test "a bad offer is reported and skipped" {
  with_shop(two_models, () => {
    run = run_command(arguments, input: "\n\{oops\n" + offer("Ann", fair, 801))
    expect run.exit_code == 1 and run.stderr.contains("skipped offer line 2")
    expect Peers.accepted == ["fair 800.00"]
  })
}

test "once the seller's name is corrected, its own offer from an earlier run isn't beaten" {
  with_shop(Shop { ..pair, seller: "Drugie Zycie" }, () => {
    expect run_command(arguments, input: offer("Drugie Życie", item_b, 800)).exit_code == 0
    expect Peers.accepted == ["c 779.00", "b 799.00"]

    change_settings(Shop { ..pair, seller: "Drugie Życie" })
    input = each(offer("Drugie Życie", item_b, 799), "")
    expect run_command(arguments, input: input).exit_code == 0
    expect Peers.accepted[2..] == ["b 950.00", "c 900.00"]
  })
}

// ## Mending floors and the order

test "a dear purchase lifts its listing, and the better ones first" {
  with_shop(two_models, () => {
    process = warmed_up()
    buy("good", 906)
    wait(3s)
    expect Peers.accepted == ["best 1090.00", "good 1050.00"]
    expect finish(process) == 0
  })
}

const crossed_iphones: List<Item> = [
  Item { id: "good-128", grade: :good, list_price: 1100, price: 900 },
  Item { id: "new-128", grade: :like_new, list_price: 800, price: 1000 },
  Item { id: "very-256", grade: :very_good, storage_gb: 256, list_price: 1000, price: 700 },
  Item { id: "new-256", grade: :like_new, storage_gb: 256, list_price: 800, costs: [] },
]

test "a trifle doesn't take the edit that mending the order turns out to need" {
  pixel = Item { ..px7, price: 1010 }
  others: List<Item> = each([pixel], [])
  with_shop(Shop { items: crossed_iphones + others, edits: 2, per: 1h }, () => {
    _process = warmed_up()
    wait(1m)
    expect Peers.accepted == ["good-128 700.00", "new-128 750.00"]
    for (worse, better) in Peers.order { expect Peers.prices[worse] <= Peers.prices[better] }
  })
}

test "there's no warning about a listing that can be mended once another has been" {
  with_shop(Shop { items: crossed_iphones }, () => {
    run = run_command(arguments)
    expect Peers.accepted[..2] == ["good-128 700.00", "new-128 750.00"]
    expect run.stderr == "repricer: new-256 can't be repriced: the ledger has no cost for it\n"
  })
}

test "a listing is lifted over its floor once a better one has risen as far as it can" {
  large = Item { id: "good-256", grade: :good, storage_gb: 256, list_price: 1000, price: 895 }
  items: List<Item> = [
    Item { ..item_c, price: 700, costs: [760] },
    Item { ..item_b, price: 750 },
    Item { ..large, id: "fair-256", grade: :fair, price: 1000, costs: [] },
    large,
    Item { ..large, id: "new-256", grade: :like_new, price: 900, costs: [] },
  ]
  with_shop(Shop { items }, () => {
    run = run_command(arguments)
    expect Peers.accepted == ["b 895.00", "c 891.31"]
    expect run.exit_code == 1
      and run.stderr.lines() == [
        "repricer: fair-256 can't be repriced: the ledger has no cost for it",
        "repricer: new-256 can't be repriced: the ledger has no cost for it",
        "repricer: good-256 is out of order, and a listing that can't be repriced is in the way",
      ]
  })
}
