// Which listings are left alone for now, so that edits that keep failing can't use up the limit.
import ./board { Board, Showing }

const first_rest = 10m
const longest_rest = 24h

// How many edits in a row have to have had no effect, for a listing to be rested.
const tries_before_rest = 3

pub table Setback | warning: Str {
  refused         | "the marketplace refused its last price"
  hide_refused    | "the marketplace refused to hide it"
  no_effect       | "its edits keep having no effect"
}

data Rest { cause: Setback, since: Moment, length: Duration }

// What has gone wrong for a listing since one of its edits last took effect.
type Record = failed(times: Int) | rested(Rest)

// An edit that can have no further effect after `over_at`, so a later reading shows what it did.
data Attempt { from: Showing, to: Showing, over_at: Moment }

pub type Rests {
  records: Map<Text, Record>,
  confirmed: Map<Text, Attempt>,  // confirmed edits that no reading has judged yet
}

pub fn Rests.new() -> Rests { Rests { records: Map(), confirmed: Map() } }

pub fn Rests.note_setback(edit self, listing: Str, cause: Setback, now: Moment) {
  edit record = @records.get_or_insert(listing, :failed(times: 0))
  record = match record {
    :failed(times) if cause is :no_effect and times + 1 < tries_before_rest =>
      :failed(times: times + 1)
    :failed(_) => :rested(Rest { cause, since: now, length: first_rest })
    :rested(last) => :rested(Rest { cause, since: now, length: min(last.length * 2, longest_rest) })
  }
}

fn Rests.note_success(edit self, listing: Str) { @records.swap_remove(listing) }

// A marketplace may confirm an edit without making it. Call this before the board takes the answer
// in.
pub fn Rests.note_confirmation(edit self, board: Board, listing: Str, now: Moment) {
  slot = board.slots[listing]
  @confirmed[listing] = Attempt { from: slot.confirmed, to: slot.expected(), over_at: now }
}

// Once another edit has begun, no reading can judge the last one, so its confirmation is believed.
pub fn Rests.note_new_edit(edit self, listing: Str) {
  if @confirmed.swap_remove(listing) is not none { @note_success(listing) }
}

fn Rests.unjudged(self, board: Board, listing: Str) -> Attempt? {
  slot = try board.slots.get(listing)
  :in_doubt(sent, until) = slot.status else return @confirmed.get(listing)
  Attempt { from: slot.confirmed, to: sent, over_at: until }
}

// The first reading after an edit is over shows whether it took effect. A price that's neither the
// old one nor the new shows nothing. Call this before the board takes the reading in.
pub fn Rests.note_reading(
  edit self,
  board: Board,
  listing: Str,
  shown: Showing?,
  asked_at: Moment,
) {
  attempt = @unjudged(board, listing) else return
  if asked_at <= attempt.over_at { return }

  @confirmed.swap_remove(listing)
  if shown == attempt.to {
    @note_success(listing)
  } else if shown == attempt.from {
    @note_setback(listing, :no_effect, asked_at)
  }
}

// Returns none unless the listing is resting.
pub fn Rests.cause(self, listing: Str, now: Moment) -> Setback? {
  :rested(rest) = try @records.get(listing) else return none
  if now - rest.since < rest.length { rest.cause } else { none }
}
