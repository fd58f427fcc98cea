// The data folder, which has the log of prices and what the next run needs to know.
import io
import json { Json }
import ./budget { Budget }
import ./engine { Answer, Decision, Memory }
import ./money { Amount, Zloty }
import ./offers { Offer }
import ./product { Product }
import ./rivals { Rivals }
import ./steady_clock { Stamp }

pub type Journal { folder: Path }

pub fn Journal.new(folder: Path) -> Journal { Journal { folder } }

// Creates the folder if need be. Two workers would each take their own view of the prices for the
// truth, so this fails if another has the lock.
pub fn Journal.lock(self) -> io.Lock {
  io.make_folders(@folder)
  io.lock("{@folder}/", 0s)
}

pub data Damaged { name: Text, problem: json.Error }

pub Damaged is Shown {
  fn text(self) -> LogLine { "{@name} is damaged: {@problem}" }
}

fn Journal.read_saved<T: Json + Owned>(self, name: Str) -> T? {
  saved = io.read("{@folder}/{name}") catch io.Error { reason: :missing, .. } { return none }
  json.decode_saved<T>(saved) catch problem { fail Damaged { name, problem } }
}

data SavedBudget { budget: Budget, saved: Stamp }
SavedBudget is Json { is_saved = true }

pub fn Journal.load(self, now: Stamp) -> Memory {
  var memory = Memory { rivals: @read_saved<Rivals>("rivals.json") else Rivals() }
  if @read_saved<SavedBudget>("budget.json") is some(earlier) {
    memory.budget = earlier.budget
    memory.budget.shift(now.jump_since(earlier.saved))
  }

  memory
}

// The budget has its own file because it's small, and has to be saved before every edit.
pub fn Journal.save_budget(self, budget: Budget, now: Stamp) {
  io.save("{@folder}/budget.json", json.encode(SavedBudget { budget, saved: now }))
}

pub fn Journal.save_rivals(self, rivals: Rivals) {
  io.save("{@folder}/rivals.json", json.encode(rivals))
}

// In the log, a price of null means off sale.
data Sending {
  at: Moment,
  listing: Text,
  from: Amount?,
  to: Amount?,
  cost: Amount?,
  reason: Text,
  goal: Text,
  need: Text,
  stake: Zloty,
}

data Answered { at: Moment, listing: Text, to: Amount?, outcome: Text, details: Text }
data Paused { at: Moment, seller: Text, product: Product, until: Moment }
type Entry = sending(Sending) | answered(Answered) | paused(Paused)

Sending is Json { writes_null = true }
Answered is Json { writes_null = true }
Entry is Json { tag = :member("event") }

fn Journal.log_file(self) -> Path { "{@folder}/log.jsonl" }

// This file is there from the start of a run until it ends cleanly.
fn Journal.run_marker(self) -> Path { "{@folder}/running" }

// A run that's killed just as a sync fails leaves the end of the log in a block that never reaches
// the disk, and nor would the lines that are added to it. Only a fresh copy is rid of that.
pub fn Journal.begin_run(self) {
  if io.exists(@run_marker()) and io.exists(@log_file()) {
    // Prices matter more than that risk, so a disk with no room for the copy doesn't stop the run.
    io.copy_file(@log_file(), @log_file()) catch e {
      Log.line("repricer: can't make a fresh copy of the log after a crash: {e}")
    }
  }

  io.save(@run_marker(), "")
}

pub fn Journal.end_run(self) { io.remove(@run_marker()) }

fn Journal.log(self, entry: Entry) {
  claim if succeeds {
    any io.append_lines(path, line, _, _) returned _ {
      path == @log_file() and line.last() == '\n' and json.spells(line[..line.size - 1], entry)
    }
  }

  io.append_lines(@log_file(), "{json.encode(entry)}\n")
}

pub fn Journal.log_decision(self, decision: Decision, at: Moment) {
  claim if succeeds {
    any Journal.log(journal, entry) returned _ {
      journal == self
        and entry is :sending(line)
        and line.listing == decision.permit.listing
        and line.to == decision.permit.to.price()
        and line.cost == decision.permit.cost
        and line.reason == decision.reason.explain()
    }
  }

  @log(:sending(Sending {
    at,
    listing: decision.permit.listing,
    from: decision.permit.from.price(),
    to: decision.permit.to.price(),
    cost: decision.permit.cost,
    reason: decision.reason.explain(),
    goal: decision.goal,
    need: decision.need.name,
    stake: decision.stake,
  }))
}

pub table outcome_of(answer: Answer) -> Str {
  :confirmed                  => "confirmed"
  :refused or :unsendable     => "refused"
  :try_later(_) or :unsent(_) => "postponed"
  :lost                       => "unconfirmed"
}

pub fn Journal.log_answer(self, decision: Decision, answer: Answer, details: Str, at: Moment) {
  permit = decision.permit
  @log(:answered(Answered {
    at,
    listing: permit.listing,
    to: permit.to.price(),
    outcome: outcome_of(answer),
    details,
  }))
}

pub fn Journal.log_pause(self, offer: Offer, until: Moment, at: Moment) {
  @log(:paused(Paused { at, seller: offer.seller, product: offer.product, until }))
}
