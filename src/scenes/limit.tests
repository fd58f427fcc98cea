// The marketplace's limit on edits, and its requests to wait.
import server/scenarios {
  Behavior, Checkpoint, Peers, move_clock, power_loss, run_command, set_peer, set_peer_behavior,
  start_command, wait, write_file,
}
import ../money { Amount }
import ./setup/market { Market }
import ./setup/seller {
  arguments, buy, finish, ledger_file, main_since_boot, move_date, sent_prices, switch_off_for,
  warmed_up, with_program, with_shop,
}
import ./setup/shops { Level, Shop, best, fair, item_b, nine, offer, pair, two_models }

with scenarios, Peers = Market {}

test "the limit on edits holds from one run to the next" {
  with_shop(two_models, () => {
    for price in [801, 701] {
      expect run_command(arguments, input: offer("Ann", best, Amount(price))).exit_code == 0
    }

    expect Peers.accepted.size == 6 and Peers.prices["best"] == 700
  })
}

test "setting the date forward neither gives edits back nor ends a pause" {
  with_shop(two_models, () => {
    process = warmed_up()
    for price in [890, 880, 870, 860] {
      process.type_text(offer("Bot", fair, Amount(price)))
      wait(2s)
    }

    move_clock(2h)
    for price in [1140, 1130, 1120] {
      process.type_text(offer("Seller {price}", nine, Amount(price)))
      wait(2s)
    }

    expect Peers.accepted[3..] == ["nine 1139.00", "nine 1129.00"]
    expect finish(process) == 0 and Peers.accepted[5..] == ["nine 1119.00"]
  })
}

test "no edit is sent for as long as the marketplace asks, even by the next run" {
  with_shop(two_models, () => {
    process = warmed_up()
    path = "/listings/fair/price"
    set_peer_behavior("market", Behavior {
      path,
      response: :status(429),
      headers: [("retry-after", "300")],
    })

    process.type_text(offer("Ann", fair, 801))
    wait(2s)
    set_peer_behavior("market", Behavior { path })
    wait(1m)

    process.signal(:kill)
    move_clock(each(0s, 2h))
    restarted = warmed_up()
    wait(200s)
    expect sent_prices().size == 1

    // The offer was saved within a minute, so the crash didn't lose it.
    wait(10s)
    expect Peers.accepted == ["fair 800.00"] and finish(restarted) == 0
  })
}

test "an outage spends no edits on refused connections" {
  with_shop(Shop { items: [item_b], edits: 2, per: 1h }, () => {
    process = warmed_up()
    set_peer("market", :down)
    process.type_text(offer("Ann", item_b, 800))
    wait(25s)
    expect process.stdout().count("postponed") >= 2

    set_peer("market", :ok)
    wait(11s)
    expect Peers.accepted == ["b 799.00"] and finish(process) == 0
  })
}

type Spell = outage(Level) | working(Level) | restart
type Allowance = Int where 1 <= it <= 5

test "across outages and restarts, the marketplace gets just as many edits as it allows" (
  story: [Spell; 6],
  edits: Allowance,
) {
  set_time_limit(120s)
  with_shop(Shop { items: [item_b], edits, per: 1h }, () => {
    var process = warmed_up(), asking = 900
    for spell in story + List.filled(edits, Spell.working(8)) {
      match spell {
        :outage(level) | :working(level) => {
          set_peer("market", if spell is :outage(_) { :down } else { :ok }, optional: true)
          asking -= 10
          process.type_text(offer("Seller {asking}", item_b, Amount(asking)))
          wait(1500ms + 5s * level)
        }
        :restart => {
          process.signal(:kill)
          process = warmed_up()
        }
      }
    }

    expect Peers.arrivals.size == edits
  })
}

// ## A machine that's switched off

test "spent edits come back on a machine that's switched off every night" {
  set_time_limit(120s)
  with_program(main_since_boot, Shop { ..pair, edits: 2, per: 24h }, () => {
    for day in 1..=3 {
      wait(1m)
      process = warmed_up()
      if day == 1 {
        process.type_text(offer("r", item_b, 755))
        wait(5s)
        buy("b", 800)
      }

      wait(if day < 3 { 9h } else { 5h + 55m })
      expect Peers.accepted == ["c 734.00", "b 754.00"]
      if day == 3 { wait(5m) }
      process.signal(:term)
      expect process.wait_for_exit(5s) == 0
      switch_off_for(15h - 1m)
    }

    expect Peers.accepted[2..] == ["b 950.00", "c 900.00"]
  })
}

type Ending = stopped | token_refused | killed | power_cut

data Shift {
  delay: Level,  // how long the machine is on before the program starts
  length: Level,
  is_ledger_bad: Bool,
  ending: Ending,
  is_switched_off: Bool,
  date_change: Level?,
}

// Returns how much of the run has to count.
fn work(shift: Shift) -> Duration {
  wait(30s * shift.delay)
  (began, ledger) = (scenarios.now(), ledger_file())
  process = start_command(arguments)
  wait(100ms)
  if shift.is_ledger_bad { write_file("ledger.jsonl", ledger + "oops\n") }
  wait(19s * shift.length)
  match shift.ending {
    :stopped => process.signal(:term)
    :token_refused => Peers.is_reading_refused = true
    :killed => process.signal(:kill)
    :power_cut => power_loss()
  }

  is_crash = shift.ending is :killed | :power_cut
  if not is_crash {
    expect process.wait_for_exit(11s) == if shift.ending is :stopped { 0 } else { 3 }
  }

  length = Duration.from_ms(scenarios.now() - began)

  Peers.is_reading_refused = false
  write_file("ledger.jsonl", ledger)
  if shift.is_switched_off { switch_off_for(1s) }
  if shift.date_change is some(level) { move_date(1h * (level - 4)) }
  if is_crash { max(length - 1m, 0s) } else { length }
}

test "a wait is over once the program has run that long, and no sooner, however its runs end" (
  shifts: [Shift; 4],
  is_429: Bool,
) {
  set_time_limit(120s)
  shop = Shop { items: [item_b], edits: if is_429 { 100 } else { 1 }, per: 10m }
  with_program(main_since_boot, shop, () => {
    path = "/listings/b/price"
    if is_429 {
      headers: List<(Text, Text)> = [("retry-after", "600")]
      set_peer_behavior("market", Behavior { path, response: :status(429), headers })
    }

    first = warmed_up()
    first.type_text(offer("Ann", item_b, 800))
    wait(2s)
    first.signal(:term)
    expect first.wait_for_exit(1s) == 0
    set_peer_behavior("market", Behavior { path }, optional: true)
    buy("b", 900)

    var left = 10m
    for shift in shifts { left -= work(shift) }
    _last = warmed_up()
    wait(max(left - 30s, 0s))
    calls = Checkpoint {}.outgoing_calls("POST")
    expect calls.size == 2 and calls[1].at - calls[0].at >= 600_000
  })
}
