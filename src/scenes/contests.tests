// Pausing a contest with an automatic seller.
import server/scenarios { CommandResult, Peers, run_command, start_command, wait }
import ../money { Amount }
import ./setup/market { Market }
import ./setup/seller { arguments, buy, change_settings, finish, log_file, warmed_up, with_shop }
import ./setup/shops { Settings, Shop, fair, good, item_b, nines, offer, pair, two_models }

with scenarios, Peers = Market {}

test "a contest with an automatic seller is paused, and stays so after a restart" {
  with_shop(two_models, () => {
    process = warmed_up()
    for price in [890, 880, 870, 860] {
      process.type_text(offer("Bot", fair, Amount(price)))
      wait(5s)
    }

    process.signal(:kill)
    expect process.stdout().contains("p8 128 GB fair: not following bot")
    expect log_file().contains(`"event":"paused"`)
    expect run_command(arguments, input: offer("Bot", fair, 850)).exit_code == 0
    expect Peers.accepted == ["fair 889.00", "fair 879.00", "fair 869.00"]
  })
}

test "a contest is paused in a shop that only matches competitors" {
  with_shop(Shop { ..two_models, pricing: Settings { undercut: 0 } }, () => {
    process = warmed_up()
    for price in [890, 880, 870, 860, 850] {
      process.type_text(offer("Bot", fair, Amount(price)))
      wait(5s)
    }

    expect finish(process) == 0
    expect Peers.accepted == ["fair 890.00", "fair 880.00", "fair 870.00"]
  })
}

test "a contest is paused when the rival answers before its group of edits is finished" {
  with_shop(Shop { ..two_models, edits: 1 }, () => {
    process = warmed_up()

    // The fair phone has to come down first, and each time the bot's good one goes under it.
    for price in [899, 877, 855, 833, 811] {
      process.type_text(offer("Bot", good, Amount(price)))
      wait(if price == 899 { 5s } else { 62s })
    }

    expect finish(process) == 0 and process.stdout().contains("good: not following bot")
    expect Peers.accepted == ["fair 878.00", "fair 856.00", "fair 834.00", "fair 900.00"]
  })
}

test "a contest is paused when the rival answers each cut that makes way for a returning listing" {
  with_shop(Shop { ..pair, edits: 1, follow_stock: true }, () => {
    Peers.hidden.add("b")
    process = start_command(arguments)
    for price in [899, 877, 855, 833, 811] {
      process.type_text(offer("Bot", item_b, Amount(price)))
      wait(if price == 899 { 35s } else { 62s })
    }

    expect finish(process) == 0 and process.stdout().contains("good: not following bot")
    expect Peers.accepted == ["c 878.00", "c 856.00", "c 834.00", "b 950.00", "c 900.00"]
  })
}

test "once a pause is in the log, no crash undoes it" {
  with_shop(two_models, () => {
    process = warmed_up()
    for price in [890, 880, 870] {
      process.type_text(offer("Bot", fair, Amount(price)))
      wait(2s)
    }

    simulate(only: [:crash, :power_loss], () => {
      process.type_text(offer("Bot", fair, 860))
      wait(2s)
    })

    process.signal(:kill)
    if log_file().contains(`"event":"paused"`) {
      expect run_command(arguments, input: offer("Bot", fair, 850)).exit_code == 0
      expect Peers.prices["fair"] == 869
    }
  })
}

test "with end_in_9, a worse phone's floor can get a listing cut during a pause" {
  with_shop(pair, () => {
    for price in [785, 775, 765, 755] {
      run = run_command(arguments, input: offer("r", item_b, Amount(price)))
      expect run is CommandResult { exit_code: 0, stderr: "", .. }
      expect run.stdout.contains("not following r") == (price == 755)
    }

    expect Peers.prices["c"] == 744 and Peers.prices["b"] == 764
    buy("c", 625)
    change_settings(Shop { ..pair, pricing: nines })
    expect run_command(arguments, input: offer("r", item_b, 755)) == CommandResult {
      stdout: "c: 744.00 -> 749.00 confirmed: the lowest price that covers the cost, the fees and "
        + "the minimum margin\n"
        + "b: 764.00 -> 759.00 confirmed: to stay above c\n",
    }
  })
}
