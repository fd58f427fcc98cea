// Which listings are left alone for now, so that edits that keep failing can't use up the limit.
import ./board { Board, Showing }

const first_rest = 10m
const longest_rest = 24h

// How many unconfirmed edits in a row have to have had no effect, for a listing to be rested.
const tries_before_rest = 3

pub table Setback | warning: Str {
  refused         | "the marketplace refused its last price"
  hide_refused    | "the marketplace refused to hide it"
  no_effect       | "its edits keep having no effect"
}

data Rest { cause: Setback, since: Moment, length: Duration }

// What has gone wrong for a listing since one of its edits last took effect.
type Record = failed(times: Int) | rested(Rest)

pub type Rests { records: Map<Text, Record> }

pub fn Rests.new() -> Rests { Rests { records: Map() } }

pub fn Rests.note_setback(edit self, listing: Str, cause: Setback, now: Moment) {
  edit record = @records.get_or_insert(listing, :failed(times: 0))
  record = match record {
    :failed(times) if cause is :no_effect and times + 1 < tries_before_rest =>
      :failed(times: times + 1)
    :failed(_) => :rested(Rest { cause, since: now, length: first_rest })
    :rested(last) => :rested(Rest { cause, since: now, length: min(last.length * 2, longest_rest) })
  }
}

pub fn Rests.note_success(edit self, listing: Str) { @records.swap_remove(listing) }

// Once a lost edit can no longer take effect, a reading shows whether it did. A price that's
// neither the old one nor the new shows nothing. Call this before the board takes the reading in.
pub fn Rests.note_reading(
  edit self,
  board: Board,
  listing: Str,
  shown: Showing?,
  asked_at: Moment,
) {
  slot = board.slots.get(listing) else return
  if slot.status is :in_doubt(sent, until) and until < asked_at {
    if shown == sent {
      @note_success(listing)
    } else if shown == slot.confirmed {
      @note_setback(listing, :no_effect, asked_at)
    }
  }
}

// Returns none unless the listing is resting.
pub fn Rests.cause(self, listing: Str, now: Moment) -> Setback? {
  :rested(rest) = try @records.get(listing) else return none
  if now - rest.since < rest.length { rest.cause } else { none }
}
