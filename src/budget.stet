// Keeps edits within the marketplace's limit.
part proofs/budget

import json { Json }
import time

pub type Count = Int where it >= 1
pub type Period = time.Seconds where it > 0s

pub data Limit { edits: Count, per_seconds: Period }
pub Limit is Json

// The marketplace counts an edit when it arrives, and we can't see when that is. So an edit takes
// up room from when it's sent until a whole period after the latest time that it could have
// arrived.
pub type Budget {
  pub readonly open: Size = 0,  // edits that are waiting for an answer
  arrived_by: List<Moment> = [],
  held_until: Moment? = none,
}

pub Budget is Json

pub fn Budget.new() -> Budget { Budget {} }

// How many of our edits could reach the marketplace at this time or later.
pub spec fn Budget.may_arrive_from(self, time: Moment) -> Int {
  @open + @arrived_by.count(at => at >= time)
}

// How many edits may be sent now.
pub fn Budget.room(self, limit: Limit, now: Moment) -> Int {
  if @held_until is some(until) and now < until { return 0 }
  used = @open + @arrived_by.count(at => now - at <= limit.per_seconds)
  max(limit.edits - used, 0)  // The limit may have been lowered since an earlier run.
}

pub fn Budget.spend(edit self, limit: Limit, now: Moment) {
  require @room(limit, now) > 0
  proved require @room(limit, now) > 0
  claim @open == old @open + 1
  claim @room(limit, now) == (old self).room(limit, now) - 1

  // Any period that this edit could fall in has room for it, and none of the others is forgotten.
  claim every from: Moment {
    if now - from <= limit.per_seconds {
      @may_arrive_from(from) == (old self).may_arrive_from(from) + 1
        and @may_arrive_from(from) <= limit.edits
    }
  }

  @arrived_by.retain(at => now - at <= limit.per_seconds)
  @open += 1
}

pub fn Budget.close(edit self, arrived_by: Moment) {
  require @open > 0
  claim @open == old @open - 1
  claim every from: Moment {
    @may_arrive_from(from) == (old self).may_arrive_from(from) - Int(arrived_by < from)
  }

  @open -= 1
  @arrived_by.push(arrived_by)
}

// For an open edit that certainly never left this machine.
pub fn Budget.give_back(edit self) {
  require @open > 0
  claim self == Budget { ..old self, open: old @open - 1 }

  @open -= 1
}

// For when the marketplace asks us to slow down.
pub fn Budget.hold_until(edit self, until: Moment) {
  @held_until = max(@held_until else until, until)
}

// After this time, none of the closed edits can still arrive.
pub fn Budget.last_arrival(self) -> Moment? { @arrived_by.max() }

// Keeps the waits as long as they were, after the date has jumped by this much.
pub fn Budget.shift(edit self, jump: Duration) {
  for edit at in @arrived_by { at += jump }
  if edit @held_until is some(until) { until += jump }
}
