// The tasks. One reads offers, one reads our prices, and a few send edits. They all report to one
// loop, which owns the engine.
import io
import printf
import queue { Queue, Request, Response }
import sockets { SignalQueue }
import system
import tasks
import ./budget { Budget }
import ./engine { Answer, Decision, Engine, Reading, max_open_edits }
import ./journal { Journal, outcome_of }
import ./ledger
import ./marketplace { Marketplace }
import ./offers { Offer }
import ./steady_clock { SteadyClock }

const round_interval = 1s  // An answer from the marketplace also starts a round.
const reading_interval = 10s
const rivals_save_interval = 1m
const budget_save_interval = 30s  // A crash may lose no more than a minute, even on a slow disk.

type Feed = offer(Offer) | bad_line(LogLine) | ended

// A reply carries its own time, since the loop may be waiting for the disk when it comes.
type Reply =
  | prices(Reading, asked_at: Moment)
  | answer(Decision, Answer, details: Text, answered_at: Moment)

// Replies have a queue of their own, so that they never wait behind a flood of offers.
shared port FeedQueue = Queue<Feed> { handle }
shared port ReplyQueue = Queue<Reply> { handle }
shared port EditQueue = Queue<Decision> { handle }

fn feed(take request: Request<Feed>) -> Response<Feed> { FeedQueue.handle(request) }
fn replies(take request: Request<Reply>) -> Response<Reply> { ReplyQueue.handle(request) }
fn edits(take request: Request<Decision>) -> Response<Decision> { EditQueue.handle(request) }

pub data Setup { market: Marketplace, journal: Journal, clock: SteadyClock, warm_up: Duration }

fn read_offers() {
  var input = io.stdin(), number = 0
  while input.read_line() is some(line) {
    number += 1
    if line.trim().is_empty() { continue }
    item = Feed.offer(offers.parse(line)) catch e { :bad_line("skipped offer line {number}: {e}") }
    if not queue.put(feed, item) { return }
  }

  _ = queue.put(feed, :ended)
}

fn read_prices(setup: Setup) {
  loop {
    queue_prices(setup) catch e {
      if e.code == "401" or e.code == "403" { fail e }
      if not tasks.is_canceled() { Log.line("repricer: can't read our prices: {e}") }
    }

    if tasks.sleep(reading_interval) is not :woke { return }
  }
}

fn queue_prices(setup: Setup) {
  // A reading is stamped with a time from before it was asked for. With a later one, it could
  // replace a price that was confirmed meanwhile.
  claim before SteadyClock.now(_) { Marketplace.prices never called }
  claim before queue.put<Reply>(_, reply) {
    reply is :prices(prices, asked_at)
      and SteadyClock.now returned asked_at
      and last Marketplace.prices returned shown
      and identical(prices, shown)
  }

  asked_at = setup.clock.now()
  _ = queue.put(replies, :prices(setup.market.prices(), asked_at: asked_at))
}

fn queue_edit(decision: Decision) {
  if not queue.try_put(edits, decision) { panic("the queue has room for every open edit") }
}

fn send_edits(setup: Setup) {
  while queue.pop(edits) is :ok(decision) { send_edit(setup, decision) }
}

fn send_edit(setup: Setup, decision: Decision) {
  claim before Marketplace.send_edit(_, permit) {
    permit == decision.permit and Journal.log_decision(_, decision, _) returned _
  }

  // The answer is the marketplace's to this very edit, stamped with a time from after it came. With
  // an earlier one, an older reading could replace the price, and the edit's room would come back
  // too soon.
  claim before queue.put<Reply>(_, reply) {
    reply is :answer(about, answer, details, answered_at)
      and about == decision
      and last Marketplace.send_edit(_, decision.permit) returned (answer, details)
      and after Marketplace.send_edit(_, _) returned _ { SteadyClock.now returned answered_at }
  }

  setup.journal.log_decision(decision, setup.clock.now())
  (answer, details) = setup.market.send_edit(decision.permit)
  _ = queue.put(
    replies,
    :answer(decision, answer, details: details, answered_at: setup.clock.now()),
  )
}

type Worker {
  setup: read Setup,
  engine: Engine,
  ledger: ledger.Watcher,
  saved_budget: Budget,
  next_round: Moment,
  next_rivals_save: Moment,
  next_budget_save: Moment,
  edits_begin: Moment,
  warnings: Set<Text> = Set(),
  has_feed_ended: Bool = false,
  has_skipped_lines: Bool = false,
  is_stopping: Bool = false,
  is_finished: Bool = false,
}

// Works until a signal comes, or until the feed has ended and no worthwhile edit is left. Returns
// whether all went well.
pub fn run(
  setup: Setup,
  take engine: Engine,
  take watcher: ledger.Watcher,
  signals: SignalQueue,
) -> Bool {
  now = setup.clock.now()
  var worker = Worker {
    setup,
    saved_budget: Budget(),
    engine,
    ledger: watcher,
    next_round: now,
    next_rivals_save: now + rivals_save_interval,
    next_budget_save: now + budget_save_interval,
    edits_begin: now + setup.warm_up,
  }

  with FeedQueue = Queue<Feed>.new(1024),
      ReplyQueue = Queue<Reply>.new(max_open_edits + 1),
      EditQueue = Queue<Decision>.new(max_open_edits) {
    _ = tasks.all(
      () => {
        worker.work(signals)
        tasks.cancel_siblings()
      },
      () => read_offers() catch e {
        if not tasks.is_canceled() { fail e }
      },
      () => read_prices(setup),
      () => tasks.each_index(max_open_edits, _ => send_edits(setup)),
    ) catch e {
      worker.save_budget() catch _ {}  // `e` is the failure to report.
      fail e
    }
  }

  worker.is_stopping or (worker.warnings.is_empty() and not worker.has_skipped_lines)
}

fn Worker.work(edit self, signals: SignalQueue) {
  while not @is_finished {
    until_round = @next_round - @setup.clock.now()
    (_, _, signal) = tasks.race(
      () => queue.wait_for_item(feed),
      () => queue.wait_for_item(replies),
      () => signals.next(wait: until_round),
    )
    if tasks.is_canceled() { return }  // Another task has failed.

    now = @setup.clock.now()
    @handle_feed(queue.drain(feed), now)
    for reply in queue.drain(replies) { @handle_reply(reply, now) }
    if signal is not none { @is_stopping = true }

    // The prices are in order after every edit, so it's safe to stop in the middle of a group.
    if @is_stopping {
      @next_round = now + round_interval
      @is_finished = @engine.memory.budget.open == 0
    } else if now >= @next_round {
      @run_round()
    }

    if now >= @next_budget_save { @save_budget() }
    if now >= @next_rivals_save { @save_rivals(now) }
  }

  @save_budget()
  @setup.journal.save_rivals(@engine.memory.rivals)
  @setup.journal.end_run()
}

fn Worker.handle_feed(edit self, items: [Feed], now: Moment) {
  // A pause is saved before anyone is told of it, so that a crash can't undo it.
  claim before Journal.log_pause(_, _, _, _) { Journal.save_rivals returned _ }
  claim before Engine.hear(_, _, _) { Journal.save_rivals never called }
  claim identical(@engine.stocks, old @engine.stocks)

  var pauses = List<(Offer, Moment)>()
  for item in items {
    match item {
      :offer(offer) => if @engine.hear(offer, now) is some(until) { pauses.push((offer, until)) }
      :bad_line(message) => {
        Log.line("repricer: {message}")
        @has_skipped_lines = true
      }
      :ended => (@has_feed_ended, @edits_begin, @next_round) = (true, now, now)
    }
  }

  if pauses.is_empty() { return }
  @save_rivals(now)
  for (offer, until) in pauses {
    @setup.journal.log_pause(offer, until, now)
    product = offer.product
    say(
      "{product.model} {product.storage_gb} GB {product.grade.name}: not following {offer.seller}, which keeps undercutting us, until {until}"
    )
  }
}

fn Worker.handle_reply(edit self, reply: Reply, now: Moment) {
  // The engine gets each reply as it came, with the reply's own time.
  claim before Engine.observe(_, shown, at) {
    reply is :prices(prices, asked_at) and identical(shown, prices) and at == asked_at
  }

  claim before Engine.end_edit(_, listing, outcome, at) {
    reply is :answer(decision, answer, _, answered_at)
      and listing == decision.permit.listing
      and outcome == answer
      and at == answered_at
  }

  claim Engine.observe.calls.size + Engine.end_edit.calls.size == 1
  claim identical(@engine.stocks, old @engine.stocks)

  @next_round = now
  match reply {
    :prices(prices, asked_at) => @engine.observe(prices, asked_at)
    :answer(decision, answer, details, answered_at) => {
      permit = decision.permit
      @engine.end_edit(permit.listing, answer, answered_at)
      @setup.journal.log_answer(decision, answer, details, answered_at)
      say(
        "{permit.listing}: {permit.from.describe()} -> {permit.to.describe()} {outcome_of(answer)}: {decision.reason.explain()}"
      )
    }
  }
}

// Competitors choose their own names, so those can't be trusted with the terminal.
fn say(line: Str) { io.write_stdout("{printf.replace_control_chars(line)}\n") }

fn Worker.run_round(edit self) {
  // Edits begin only once this round has read the ledger, and with the costs that it has now.
  claim before Engine.begin_edits(engine, _, _) {
    last ledger.Watcher.read_if_changed(_) returned changed
      and identical(engine.stocks, changed else (old self).engine.stocks)
  }

  // The age of the last reading is judged by a time from after that, since the disk may be slow.
  claim before Engine.begin_edits(_, _, at) {
    after ledger.Watcher.read_if_changed(_) returned _ { SteadyClock.now returned at }
  }

  // A change is reported only once, so its costs have to be kept for later rounds.
  claim ledger.Watcher.read_if_changed.calls.size == 1
  claim every ledger.Watcher.read_if_changed(_) returned changed {
    identical(@engine.stocks, changed else old @engine.stocks)
  }

  claim before queue_edit(decision) {
    any Engine.begin_edits(_, _, _) returned decisions { decisions.has(decision) }
  }

  // No edit is sent until the budget that counts it has been saved.
  claim before queue_edit(_) {
    after Engine.begin_edits(_, _, _) returned _ { Worker.save_budget_if_changed returned _ }
  }

  // This comes just before the plan, so that no price is based on a cost that has been replaced.
  ledger_problem = @read_ledger()
  now = @setup.clock.now()
  @next_round = now + round_interval
  if ledger_problem is some(problem) { return @warn([problem]) }

  plan = @engine.make_plan(now)
  decisions = if now >= @edits_begin { @engine.begin_edits(plan.groups, now) } else { [] }

  // If we crash, the next run has to know that these edits may be on their way.
  @save_budget_if_changed()
  for decision in decisions { queue_edit(decision) }

  @warn(@engine.warnings(plan.stuck, now))
  @is_finished = @has_feed_ended and plan.groups.is_empty() and @engine.is_settled()
}

// Returns the problem if there is one, which may only be a line that's still being written.
fn Worker.read_ledger(edit self) -> Text? {
  changed = @ledger.read_if_changed() catch e {
    return "no edits until the ledger can be read: {e}"
  }

  if changed is some(stocks) { @engine.stocks = stocks }
  none
}

// Prints the warnings that are new since the last round.
fn Worker.warn(edit self, warnings: [Text]) {
  for warning in warnings {
    if not @warnings.has(warning) { Log.line("repricer: {system.unquoted_line(warning)}") }
  }

  @warnings = Set.of(warnings)
}

fn Worker.save_budget_if_changed(edit self) {
  claim if succeeds {
    @saved_budget == @engine.memory.budget
      and (@saved_budget == old @saved_budget
        or Journal.save_budget(_, @engine.memory.budget, _) returned _)
  }

  if @engine.memory.budget != @saved_budget { @save_budget() }
}

// Saves the budget even if it hasn't changed. After a reboot, its stamp is all that tells the next
// run how long this one went on.
fn Worker.save_budget(edit self) {
  stamp = @setup.clock.stamp()
  @setup.journal.save_budget(@engine.memory.budget, stamp)
  @saved_budget = @engine.memory.budget
  @next_budget_save = stamp.at + budget_save_interval
}

fn Worker.save_rivals(edit self, now: Moment) {
  @setup.journal.save_rivals(@engine.memory.rivals)
  @next_rivals_save = now + rivals_save_interval
}
