const limit = Limit { edits: 3, per_seconds: 60s }
const start = Moment.epoch()

test "an edit's room comes back a period after its answer" {
  var budget = Budget()
  budget.spend(limit, start)
  expect budget.room(limit, start + 1h) == 2
  budget.close(start + 5s)
  expect budget.room(limit, start + 65s) == 2
  expect budget.room(limit, start + 66s) == 3
}

test "there's no room while the marketplace has asked us to wait" {
  var budget = Budget()
  budget.hold_until(start + 10s)
  budget.hold_until(start + 1s)
  expect budget.room(limit, start + 9s) == 0 and budget.room(limit, start + 10s) == 3
}

type Delay = Int where 0 <= it <= 40
type Step = send | pass(Delay) | answer | lose(late_by: Delay)

test "the marketplace never gets too many edits in one period" (steps: List<Step>) {
  var budget = Budget(), now = start, arrivals = List<Moment>()
  for step in steps {
    match step {
      :send => while budget.room(limit, now) > 0 { budget.spend(limit, now) }
      :pass(seconds) => now += 1s * seconds
      :answer => if budget.open > 0 {
        arrivals.push(now)
        budget.close(now)
      }
      :lose(seconds) => if budget.open > 0 {
        arrivals.push(now + 1s * seconds)
        budget.close(now + 40s)
      }
    }
  }

  for first in arrivals { expect arrivals.count(at => first <= at <= first + 60s) <= 3 }
}
