import system { FakeDisk }
import ./budget { Limit }
import ./rivals { ContestRules }

with Fs, Disk, FileInfo, FileControl = FakeDisk.new()

const start = Moment.epoch()
const stamp = Stamp { at: start, uptime: 1h }

fn empty_journal() -> Journal {
  io.make_folders("data")
  Journal("data")
}

fn offer() -> Offer { Offer("bot", Product("Pixel 8", 128, :good), 900) }

test "offers, pauses and spent edits are read back" {
  journal = empty_journal()
  var memory = journal.load(stamp)
  expect memory == Memory {}

  memory.budget.spend(Limit { edits: 1, per_seconds: 1m }, start)
  memory.rivals.note_our_price(offer().product, 901, start)
  expect memory.rivals.add(offer(), ContestRules { rounds: 1 }, lead: 1, now: start) is not none
  journal.save_budget(memory.budget, stamp)
  journal.save_rivals(memory.rivals)
  expect journal.load(stamp) == memory
}

test "setting the date forward between runs doesn't bring spent edits back" {
  journal = empty_journal()
  limit = Limit { edits: 1, per_seconds: 1m }
  var budget = Budget()
  budget.spend(limit, start)
  budget.close(start)
  journal.save_budget(budget, stamp)

  later = Stamp { at: start + 2h, uptime: stamp.uptime + 10s }
  budget = journal.load(later).budget
  expect budget.room(limit, later.at + 50s) == 0 and budget.room(limit, later.at + 51s) == 1
}

test "a damaged file isn't taken for a fresh start" {
  journal = empty_journal()
  io.save("data/budget.json", `{"open":`)
  expect journal.load(stamp) fails Damaged { name: "budget.json", .. }
}

test "the log has a line for each event" {
  journal = empty_journal()
  for _ in 0..2 { journal.log_pause(offer(), start + 1h, start) }
  line = `{"event":"paused","at":"1970-01-01T00:00:00.000Z","seller":"bot",`
    + `"product":{"model":"pixel 8","storage_gb":128,"grade":"good"},`
    + `"until":"1970-01-01T01:00:00.000Z"}`
  expect io.read_text("data/log.jsonl") == "{line}\n{line}\n"
}

test "the log is replaced by a copy only after a run that didn't end cleanly" {
  journal = empty_journal()
  journal.begin_run()
  journal.log_pause(offer(), start + 1h, start)
  (lines, file) = (io.read_text("data/log.jsonl"), io.stat("data/log.jsonl")?.inode)
  has_ended = each(true, false)
  if has_ended { journal.end_run() }

  journal.begin_run()
  expect io.read_text("data/log.jsonl") == lines
  expect (io.stat("data/log.jsonl")?.inode == file) == has_ended
}

test "a pause of any length can be saved" {
  journal = empty_journal()
  var rivals = Rivals()
  rivals.note_our_price(offer().product, 901, start)
  rules = json.decode<ContestRules>(`{"rounds":1,"pause_seconds":999999999999}`)
  expect rivals.add(offer(), rules, lead: 1, now: start) is not none
  journal.save_rivals(rivals)
  expect journal.load(stamp).rivals.offers_for(offer().product, start + 9000h)[0].is_paused
}
