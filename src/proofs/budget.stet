// The limit as the marketplace sees it, proved for any history of edits. Nothing calls this.
part of budget

pub type Happening =
  | wait(Duration)
  | send
  | hold(until: Moment)
  | give_back(which: Int)  // One of the open edits never left this machine.
  // One of the open edits reached the marketplace at `arrived`, and is closed with `arrived_by`.
  | close(which: Int, arrived: Moment, arrived_by: Moment)

// Counts the edits that reach the marketplace in the period that begins at `from`. It skips only
// what can't happen: time running backward, or an edit arriving before it's sent or after the time
// that it's closed with.
pub fn arrivals_in_period(limit: Limit, from: Moment, start: Moment, history: [Happening]) -> Int {
  claim result <= limit.edits

  var budget = Budget(), now = start, sent_at = List<Moment>(), arrivals = 0
  for happening in history {
    invariant budget.open == sent_at.size
    invariant arrivals + sent_at.count(at => at - from <= limit.per_seconds) <= limit.edits
    invariant if now - from <= limit.per_seconds {
      arrivals + sent_at.size <= budget.may_arrive_from(from)
    }

    match happening {
      :wait(time) => now = max(now, now + time)
      :hold(until) => budget.hold_until(until)
      :send => if budget.room(limit, now) > 0 {
        budget.spend(limit, now)
        sent_at.push(now)
      }
      :give_back(which) => if sent_at.get(which) is not none {
        budget.give_back()
        _ = sent_at.remove(which)
      }
      :close(which, arrived, arrived_by) => {
        if sent_at.get(which) is some(sent) and sent <= arrived <= arrived_by {
          budget.close(arrived_by)
          _ = sent_at.remove(which)
          if 0s <= arrived - from <= limit.per_seconds { arrivals += 1 }
        }
      }
    }
  }

  arrivals
}
