// These tests run the real main against a fake marketplace, on a simulated disk, network and clock.
import json { Json }
import server/scenarios {
  Behavior, set_peer_behavior, CommandResult, FakeResponse, HostProcess, PeerRequest, Peers,
  main_host, peer_address, read_file, run_command, set_disk_fault, set_peer, start_command, wait,
  write_file,
}
import ./money { Zloty }

with scenarios

// ## The fake marketplace, which checks the seller's rules at every edit

data Priced is Json { id: Text = "", price: Zloty }

// Pairs of a worse listing and a better one.
const order: List<(Text, Text)> = [
  ("fair", "good"),
  ("good", "best"),
  ("fair", "best"),
  ("fair", "big"),
  ("good", "big"),
]

shared type Market {
  prices: Map<Text, Zloty> =
    Map.of_pairs([("fair", 900), ("good", 950), ("best", 1000), ("big", 1100)]),
  accepted: List<Text> = [],
  arrivals: List<Moment> = [],
  reading_delay_ms: Int = 0,  // how old a reading is when it arrives
}

Market is Peers {
  fn respond(edit self, request: PeerRequest) -> FakeResponse {
    if request.header("authorization") != "Bearer placeholder" {
      return FakeResponse { status: 401 }
    }

    match request.route {
      ["GET", "listings"] => {
        listings = @prices.map((id, price) => Priced { id, price })
        FakeResponse {
          body: "\{\"listings\":{json.encode(listings)}}",
          delay_ms: @reading_delay_ms,
        }
      }
      ["POST", "listings", id, "price"] => {
        price = json.try_decode<Priced>(request.body)?.price else panic("an edit has a price")
        @prices[id] = price
        @accepted.push("{id} {price}")
        @arrivals.push(request.at)

        expect price.units * 92 >= (400 + 10 + 50) * 100 * 100
        for (worse, better) in order {
          if id == worse or id == better { expect @prices[worse] <= @prices[better] }
        }

        expect @arrivals.count(at => request.at - at <= 1m) <= 5
        FakeResponse { delay_ms: 200 }
      }
      else => FakeResponse { status: 404 }
    }
  }
}

with Peers = Market {}

// ## The seller's files

const shop_file = """
  \{"seller": "Us", "terms": \{"commission_percent": 8, "fixed_fee": 10, "min_margin": 50},
   "edit_limit": \{"edits": 5, "per_seconds": 60},
   "listings": [
    \{"id": "fair", "model": "P8", "storage_gb": 128, "grade": "fair", "list_price": 900},
    \{"id": "good", "model": "P8", "storage_gb": 128, "grade": "good", "list_price": 950},
    \{"id": "best", "model": "P8", "storage_gb": 128, "grade": "like_new", "list_price": 1000},
    \{"id": "big", "model": "P8", "storage_gb": 256, "grade": "good", "list_price": 1100}]}
  """

fn purchase(serial: Str, listing: Str, cost: Int) -> Text {
  "\{\"type\":\"purchase\",\"serial\":\"{serial}\",\"listing\":\"{listing}\",\"cost\":{cost}}\n"
}

fn opening_ledger() -> Text {
  purchase("1", "fair", 400)
    + purchase("2", "good", 400)
    + purchase("3", "best", 400)
    + purchase("4", "big", 400)
}

fn offer(seller: Str, grade: Str, price: Int, storage_gb: Int = 128) -> Text {
  product = "\"model\":\"P8\",\"storage_gb\":{storage_gb},\"grade\":\"{grade}\""
  "\{\"type\":\"offer\",\"seller\":\"{seller}\",{product},\"price\":{price}}\n"
}

const arguments = "--shop shop.json --ledger ledger.jsonl --data data"

fn with_shop(story: fn()) {
  settings: [Str] = ["MARKETPLACE_URL={peer_address("market")}", "MARKETPLACE_TOKEN=placeholder"]
  ledger_file = opening_ledger()
  files: [(Str, [u8])] = [("shop.json", shop_file), ("ledger.jsonl", ledger_file)]
  scenarios.run(main, autostart: false, settings: settings, files: files, story)
}

fn warmed_up() -> HostProcess {
  process = start_command(arguments)
  wait(31s)
  process
}

fn finish(process: HostProcess) -> Int? {
  process.close_input()
  process.wait_for_exit(10m)
}

fn log_file() -> Text { read_file("data/log.jsonl") else "" }

// ## Tests

test "a cut goes down the grades in order, with a reason for each price" {
  with_shop(() => {
    run = run_command(
      arguments,
      input: offer("Ann", "like_new", 990) + offer("Ann", "like_new", 801),
    )
    expect run == CommandResult {
      stdout: "fair: 900.00 -> 740.00 confirmed: to stay below good\n"
        + "good: 950.00 -> 760.00 confirmed: to stay below best\n"
        + "best: 1000.00 -> 800.00 confirmed: to beat ann at 801.00\n",
    }

    expect log_file().lines().size == 6
    expect log_file().contains(
      `"listing":"best","from":1000.00,"to":800.00,"cost":400.00,"reason":"to beat ann at 801.00"`
    )
  })
}

test "edits that don't depend on each other are sent at the same time" {
  with_shop(() => {
    input = offer("Ann", "like_new", 981) + offer("Ann", "good", 1051, storage_gb: 256)
    expect run_command(arguments, input: input).exit_code == 0
    expect Peers.accepted.sorted() == ["best 980.00", "big 1050.00", "good 940.00"]
    expect Peers.arrivals[2] - Peers.arrivals[0] < 200ms
  })
}

test "offers are gathered before the first edit" {
  with_shop(() => {
    process = start_command(arguments)
    for price in reverse 800..820 {
      process.type_text(offer("Ann", "fair", price))
      wait(1s)
    }

    wait(15s)
    expect Peers.accepted == ["fair 799.00"]
    expect finish(process) == 0
  })
}

test "a dear purchase lifts its listing, and the better ones first" {
  with_shop(() => {
    process = warmed_up()
    write_file("ledger.jsonl", opening_ledger() + purchase("5", "good", 906))
    wait(3s)
    expect Peers.accepted == ["best 1090.00", "good 1050.00"]
    expect finish(process) == 0
  })
}

test "a cut isn't sent under the floor of a phone that was entered since the last round" {
  with_shop(() => {
    process = warmed_up()
    wait(500ms)
    process.type_text(offer("Ann", "fair", 801))
    if each(true, false) {
      write_file("ledger.jsonl", opening_ledger() + purchase("5", "fair", 768))
    } else {
      corrected = opening_ledger().replace(purchase("1", "fair", 400), purchase("1", "fair", 768))
      main_host()
        .run_function(() => io.save("ledger.jsonl", corrected) catch _ { panic("the disk works") })
    }

    wait(15s)
    expect finish(process) == 0 and Peers.accepted.is_empty()
  })
}

test "a contest with an automatic seller is paused, and stays so after a restart" {
  with_shop(() => {
    process = warmed_up()
    for price in [890, 880, 870, 860] {
      process.type_text(offer("Bot", "fair", price))
      wait(5s)
    }

    process.signal(:kill)
    expect process.stdout().contains("p8 128 GB fair: not following bot")
    expect log_file().contains(`"event":"paused"`)
    expect run_command(arguments, input: offer("Bot", "fair", 850)).exit_code == 0
    expect Peers.accepted == ["fair 889.00", "fair 879.00", "fair 869.00"]
  })
}

test "once a pause is in the log, no crash undoes it" {
  with_shop(() => {
    process = warmed_up()
    for price in [890, 880, 870] {
      process.type_text(offer("Bot", "fair", price))
      wait(2s)
    }

    simulate(only: [:crash, :power_loss], () => {
      process.type_text(offer("Bot", "fair", 860))
      wait(2s)
    })

    process.signal(:kill)
    if log_file().contains(`"event":"paused"`) {
      expect run_command(arguments, input: offer("Bot", "fair", 850)).exit_code == 0
      expect Peers.prices["fair"] == 869
    }
  })
}

test "the limit on edits holds from one run to the next" {
  with_shop(() => {
    for price in [801, 701] {
      expect run_command(arguments, input: offer("Ann", "like_new", price)).exit_code == 0
    }

    expect Peers.accepted.size == 6 and Peers.prices["best"] == 700
  })
}

test "a price that was changed by hand is noticed and mended" {
  with_shop(() => {
    process = warmed_up()
    Peers.prices["fair"] = 2000
    wait(15s)
    expect Peers.accepted == ["fair 900.00"]
    expect finish(process) == 0
  })
}

test "a bad offer is reported and skipped" {
  with_shop(() => {
    run = run_command(arguments, input: "\n\{oops\n" + offer("Ann", "fair", 801))
    expect run.exit_code == 1 and run.stderr.contains("skipped offer line 2")
    expect Peers.accepted == ["fair 800.00"]
  })
}

test "it doesn't start without its files, or beside another copy" {
  with_shop(() => {
    expect run_command(arguments.replace("shop.json", "missing.json")) == CommandResult {
      exit_code: 2,
      stderr: "repricer: can't use the shop file: \"missing.json\": no such file or folder\n",
    }

    expect run_command(arguments.replace("shop.json", "ledger.jsonl")).exit_code == 2
    expect run_command(arguments.replace("ledger.jsonl", "shop.json")).exit_code == 2

    process = warmed_up()
    expect run_command(arguments).exit_code == 2
    expect finish(process) == 0
  })
}

test "it stops if its token is refused, but waits out other trouble" {
  with_shop(() => {
    set_peer("market", :status(401))
    expect run_command(arguments).exit_code == 3

    set_peer("market", :down)
    process = warmed_up()
    process.type_text(offer("Ann", "fair", 801))
    set_peer("market", :ok)
    expect finish(process) == 0 and Peers.accepted == ["fair 800.00"]
  })
}

test "nothing is sent while a purchase is only half written" {
  with_shop(() => {
    process = warmed_up()
    dear = purchase("5", "fair", 768)
    write_file("ledger.jsonl", opening_ledger() + dear[..dear.size - 3])
    process.type_text(offer("Ann", "fair", 801))
    wait(1m)
    expect process.stderr().count("no edits until the ledger can be read: line 5") == 1

    write_file("ledger.jsonl", opening_ledger() + dear)
    expect finish(process) == 0 and Peers.accepted.is_empty()
  })
}

test "a refused edit ends its group, and is reported" {
  with_shop(() => {
    set_peer_behavior("market", Behavior { path: "/listings/fair/price", response: :status(422) })
    expect run_command(arguments, input: offer("Ann", "good", 801)) == CommandResult {
      exit_code: 1,
      stdout: "fair: 900.00 -> 780.00 refused: to stay below good\n",
      stderr: "repricer: fair can't be repriced: the marketplace refused its last price\n",
    }

    expect Peers.accepted.is_empty()
  })
}

test "a signal stops it once the open edits are answered, and the next run finishes the group" {
  with_shop(() => {
    process = warmed_up()
    set_peer("market", :slow(5s))
    process.type_text(offer("Ann", "like_new", 801))
    wait(2s)
    process.signal(each(:term, :int))
    expect process.wait_for_exit(5s) == 0
    expect process.stdout() == "fair: 900.00 -> 740.00 confirmed: to stay below good\n"

    expect run_command(arguments).exit_code == 0
    expect Peers.accepted == ["fair 740.00", "good 760.00", "best 800.00"]
  })
}

test "an edit that takes effect after an error isn't overtaken, even by the next run" {
  with_shop(() => {
    process = warmed_up()
    set_peer_behavior("market", Behavior { path: "/listings/fair/price", response: :late(25s) })
    process.type_text(offer("Ann", "fair", 801))
    wait(2s)
    expect process.stdout().contains("unconfirmed")

    // The first edit has to land before the one that takes it back.
    set_peer_behavior("market", Behavior { path: "/listings/fair/price" })
    higher = offer("Ann", "fair", 881)
    if each(true, false) {
      process.signal(:kill)
      expect run_command(arguments, input: higher).exit_code == 0
    } else {
      process.type_text(higher)
      expect finish(process) == 0
    }

    expect Peers.accepted == ["fair 800.00", "fair 880.00"]
  })
}

test "a slow reading doesn't replace a price that was confirmed meanwhile" {
  with_shop(() => {
    process = warmed_up()
    process.type_text(offer("Ann", "fair", 801))
    wait(5s)

    // The next reading is asked for at 40 s, and arrives at 48 s with the fair phone still at 800.
    Peers.reading_delay_ms = 8000
    wait(5s)
    process.type_text(offer("Ann", "fair", 891))
    wait(8s)
    process.type_text(offer("Ann", "fair", 801) + offer("Ann", "good", 851))
    expect finish(process) == 0
    expect Peers.accepted == ["fair 800.00", "fair 890.00", "fair 800.00", "good 850.00"]
  })
}

test "an answer that comes while the disk is slow isn't taken for an earlier one" {
  with_shop(() => {
    process = warmed_up()
    process.type_text(offer("Ann", "fair", 801))
    for price in [1090, 1080, 1070] {
      process.type_text(offer("Bot", "good", price, storage_gb: 256))
      wait(2s)
    }

    // This edit is sent at 98 s and lands after 100 s. The reading from 100 s arrives after that.
    wait(61s)
    slow = Behavior { path: "/listings/fair/price", response: :slow(2500ms) }
    set_peer_behavior("market", slow)
    Peers.reading_delay_ms = 3000
    process.type_text(offer("Ann", "fair", 891))
    wait(1500ms)

    // Both replies come while the pause is being written to the log.
    set_disk_fault(:slow(5s))
    cuts = offer("Ann", "fair", 801) + offer("Ann", "good", 851)
    process.type_text(cuts + offer("Bot", "good", 1060, storage_gb: 256))
    wait(1s)
    set_disk_fault(:ok)
    set_peer_behavior("market", Behavior { path: "/listings/fair/price" })
    expect finish(process) == 0 and process.stdout().contains("not following bot")
    expect Peers.accepted[4..] == ["fair 890.00", "fair 800.00", "good 850.00"]
  })
}

fn expect_every_edit_was_logged() {
  logged = log_file().lines().filter_map(line => json.try_decode<Logged>(line))
  for sent in Peers.accepted {
    expect logged.any(entry => "{entry.listing} {entry.to}" == sent and not entry.reason.is_empty())
  }
}

data Logged is Json { listing: Text, to: Zloty, reason: Text }

test "whatever fails during a cut, the rules hold, and the next run can take it back" {
  with_shop(() => {
    _ = simulate(() => run_command(arguments, input: offer("Ann", "like_new", 801)))
    expect run_command(arguments, input: offer("Ann", "like_new", 991)).exit_code == 0
    expect Peers.prices
      == Map.of_pairs([("fair", 900), ("good", 950), ("best", 990), ("big", 1100)])
    expect_every_edit_was_logged()
  })
}

type Rung = Int where 0 <= it < 4
type Level = Int where 0 <= it <= 8
type Happening = priced(Rung, Level) | pause(Level) | crash

test "the rules hold on a flaky marketplace, among any offers and crashes" (
  story: [Happening; 10],
) {
  with_shop(() => {
    set_peer("market", :flaky(30))
    var process = warmed_up()
    for happening in story {
      match happening {
        :priced(rung, level) => {
          grade = ["fair", "good", "like_new", "good"][rung]
          process.type_text(
            offer("Ann", grade, 400 + 100 * level, if rung == 3 { 256 } else { 128 })
          )
          wait(1500ms)
        }
        :pause(level) => wait(5s * level)
        :crash => {
          process.signal(:kill)
          process = warmed_up()
        }
      }
    }

    set_peer("market", :ok)
    expect finish(process) == 0
    expect_every_edit_was_logged()
  })
}
