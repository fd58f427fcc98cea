// How the program starts and stops. These tests, and those in scenes/, run the real main against a
// fake marketplace, on a simulated disk, network and clock.
import server/scenarios { CommandResult, Peers, run_command, set_peer, wait }
import ./scenes/setup/market { Market }
import ./scenes/setup/seller { arguments, finish, warmed_up, with_shop }
import ./scenes/setup/shops {
  Item, Settings, Shop, best, fair, item_b, item_c, offer, pair, two_models,
}

with scenarios, Peers = Market {}

// ## Starting

test "it doesn't start without a data folder" {
  with_shop(two_models, () => {
    run = run_command("--shop shop.json --ledger ledger.jsonl")
    expect run.exit_code == 2 and run.stdout == "" and run.stderr.contains("--data")
  })
}

test "it doesn't start without its files, or beside another copy" {
  with_shop(two_models, () => {
    expect run_command(arguments.replace("shop.json", "missing.json")) == CommandResult {
      exit_code: 2,
      stderr: "repricer: can't use the shop file: \"missing.json\": no such file or folder\n",
    }

    expect run_command(arguments.replace("shop.json", "ledger.jsonl")).exit_code == 2
    expect run_command(arguments.replace("ledger.jsonl", "shop.json")).exit_code == 2

    process = warmed_up()
    expect run_command(arguments).exit_code == 2
    expect finish(process) == 0
  })
}

test "it doesn't start if two listings share an id or a product" {
  (second, complaint) = each(
    (Item { ..item_c, id: "b" }, "two listings have the id b"),
    (Item { ..item_b, id: "other", model: " IPHONE 13" }, "are the same model, storage and grade"),
  )
  with_shop(Shop { items: [item_b, second] }, () => {
    run = run_command(arguments)
    expect run.exit_code == 2 and run.stdout == "" and run.stderr.contains(complaint)
  })
}

test "it doesn't start if two model names differ only in their inner spaces" {
  (first, second) =
    each(("iPhone 13", "iPhone13"), ("Galaxy S22", "galaxy  s22"), ("Pixel 7", "Pixel\u{a0}7"))
  items: List<Item> = [
    Item { id: "one-fair", model: first, grade: :fair, list_price: 900 },
    Item { id: "other", model: "Nokia 3310", grade: :good, list_price: 900 },
    Item { id: "one-good", model: second, grade: :good, list_price: 950 },
  ]
  with_shop(Shop { items }, () => {
    expect run_command(arguments) == CommandResult {
      exit_code: 2,
      stderr: "repricer: can't use the shop file: the models of one-fair and one-good differ only "
        + "in their spaces\n",
    }
  })
}

test "model names may differ in case and surrounding spaces, or by a word" {
  items: List<Item> = [
    Item { id: "ip13-fair", grade: :fair, list_price: 900 },
    Item { id: "ip13-good", model: " IPHONE 13 ", grade: :good, list_price: 950 },
    Item { id: "ip13pro-good", model: "iPhone 13 Pro", grade: :good, list_price: 1400 },
  ]
  with_shop(Shop { items }, () => {
    // An offer's model still has to have the same spaces.
    expect run_command(arguments, input: offer("Ann", Item { ..item_c, model: "iPhone13" }, 801))
      == CommandResult {}
  })
}

test "it doesn't start with a setting that it doesn't know" {
  with_shop(Shop { ..pair, pricing: Settings { raw: [`"under_cut": 1`] } }, () => {
    run = run_command(arguments)
    expect run.exit_code == 2 and run.stdout == "" and run.stderr.contains("under_cut")
  })
}

test "it doesn't start if follow_stock is neither true nor false" {
  value = each("true", "false", `"yes"`, `"true"`, "1", "null")
  raw: List<Text> = ["\"follow_stock\": {value}"]
  shop = each(Shop { ..pair, raw }, Shop { items: [item_c, Item { ..item_b, raw }] })
  with_shop(shop, () => {
    run = run_command(arguments)
    if value == "true" or value == "false" {
      expect run == CommandResult {}
    } else {
      expect run.exit_code == 2 and run.stderr.contains("follow_stock")
    }
  })
}

test "it doesn't start if end_in_9 is neither true nor false" {
  value = each("true", "false", `"yes"`, `"true"`, "9", "null")
  with_shop(Shop { ..two_models, pricing: Settings { raw: ["\"end_in_9\": {value}"] } }, () => {
    run = run_command(arguments)
    if value == "true" or value == "false" {
      expect run == CommandResult {}
    } else {
      expect run.exit_code == 2 and run.stderr.contains("end_in_9")
    }
  })
}

test "it starts with a padded name or a daily limit, but not a blank name or a period of 0" {
  (shop, complaint) = each(
    (Shop { ..two_models, seller: " Drugie Życie " }, ""),
    (Shop { ..two_models, seller: " " }, "seller"),
    (Shop { ..two_models, per: 24h }, ""),
    (Shop { ..two_models, per: 0s }, "per_seconds"),
  )
  with_shop(shop, () => {
    run = run_command(arguments)
    expect run.exit_code == (if complaint == "" { 0 } else { 2 }) and run.stderr.contains(complaint)
  })
}

// ## Stopping

test "it stops if its token is refused, but waits out other trouble" {
  with_shop(two_models, () => {
    set_peer("market", :status(401))
    expect run_command(arguments).exit_code == 3

    set_peer("market", :down)
    process = warmed_up()
    process.type_text(offer("Ann", fair, 801))
    set_peer("market", :ok)
    expect finish(process) == 0 and Peers.accepted == ["fair 800.00"]
  })
}

test "a signal stops it once the open edits are answered, and the next run finishes the group" {
  with_shop(two_models, () => {
    process = warmed_up()
    set_peer("market", :slow(5s))
    process.type_text(offer("Ann", best, 801))
    wait(2s)
    process.signal(each(:term, :int))
    expect process.wait_for_exit(5s) == 0
    expect process.stdout() == "fair: 900.00 -> 740.00 confirmed: to stay below good\n"

    expect run_command(arguments).exit_code == 0
    expect Peers.accepted == ["fair 740.00", "good 760.00", "best 800.00"]
  })
}
