// repricer --shop FILE --ledger FILE --data FOLDER
//
// Reads competitors' offers from standard input. MARKETPLACE_URL and MARKETPLACE_TOKEN say where
// to send the prices.
import cli
import io
import sockets
import ./board { Board }
import ./budget { Budget }
import ./engine { Engine, Memory }
import ./journal { Journal }
import ./ledger
import ./marketplace
import ./shop
import ./steady_clock { SteadyClock }
import ./worker { Setup }

// No edit is sent until its own decision is in the log. A line for an earlier edit won't do, even
// one to the same price.
claim before marketplace.Marketplace.send_edit(_, permit) inside worker.send_edit {
  marketplace.Marketplace.send_edit never called
    and any Journal.log_decision(_, decision, _) returned _ { decision.permit == permit }
}

// Engine.begin is proved to check each price against its own listing's cost, and run_round to have
// just brought that cost up to date.
claim never uses Board.begin_edit except [Engine.begin]
claim never uses Engine.begin except [Engine.begin_edits]
claim never uses Engine.begin_edits except [worker.Worker.run_round]
claim never uses worker.queue_edit except [worker.Worker.run_round]

// The record of our prices changes only by an edit, its answer or a reading.
claim never uses Board.end_edit except [Engine.end_edit]
claim never uses Board.observe except [Engine.observe]
claim never uses Board.observe_unpriced except [Engine.observe]
claim never uses Engine.end_edit except [worker.Worker.handle_reply]
claim never uses Engine.observe except [worker.Worker.handle_reply]

// Nothing else gives an edit's room back, or moves the time when it will come back.
claim never uses Budget.close except [Engine.new, Engine.end_edit]
claim never uses Budget.give_back except [Engine.end_edit]
claim never uses Budget.shift except [Journal.load]

claim never uses network except [marketplace.Marketplace.send_edit, marketplace.Marketplace.prices]

// Keeps a used-phone seller's prices competitive, profitable and in order. Reads competitors'
// offers from standard input, and needs MARKETPLACE_URL and MARKETPLACE_TOKEN.
data Options {
  shop: cli.File,    // the listings, fees and pricing rules
  ledger: cli.File,  // purchases and sales, which may be added to at any time
  folder: cli.File,  // where to keep the log and the saved state
}

Options is cli.Cli {
  shop as "--shop FILE", ledger as "--ledger FILE", folder as "--data FOLDER"
}

type Failure = cannot_start(LogLine) | stopped(LogLine)

fn open_folder(journal: Journal, clock: SteadyClock) -> (io.Lock, Memory) {
  lock = journal.lock()
  memory = journal.load(clock.stamp())
  journal.begin_run()
  (lock, memory)
}

// Returns whether all went well.
fn run(options: Options) -> Bool {
  shop = shop.parse(io.read(options.shop.path())) catch e {
    fail Failure.cannot_start("can't use the shop file: {e}")
  }

  market = marketplace.from_env() catch e { fail Failure.cannot_start("{e}") }

  var watcher = ledger.Watcher(options.ledger.path())
  stocks = watcher.read_if_changed() catch e {
    fail Failure.cannot_start("can't use the ledger: {e}")
  }

  clock = SteadyClock()
  journal = Journal(options.folder.path())
  (_lock, memory) = open_folder(journal, clock) catch e {
    fail Failure.cannot_start("can't use the data folder: {e}")
  }

  setup = Setup { market, journal, clock, warm_up: shop.warm_up_seconds }
  var engine = Engine(shop, memory, clock.now())
  engine.stocks = stocks else panic("a new watcher hasn't read the file before")

  // The watcher has a file open, so it can't be copied into the closure.
  var unclaimed: ledger.Watcher? = watcher
  sockets.receive_signals([:int, :term], signals => {
    watching = unclaimed.take() else panic("this is called once")
    worker.run(setup, engine, watching, signals) catch e {
      fail Failure.stopped("had to stop: {e}")
    }
  })
}

fn main() -> u8 {
  options = cli.read<Options>("repricer") catch e { return cli.report(e) }
  went_well = run(options) catch failure {
    return match failure {
      :cannot_start(message) => io.report(2, "repricer: {message}")
      :stopped(message) => io.report(3, "repricer: {message}")
    }
  }

  if went_well { 0 } else { 1 }
}
