// The marketplace's API. No other module uses the network.
import json { Json }
import web
import ./board { Edit, Showing }
import ./engine { Answer, Listed, Reading }
import ./money { Amount }

pub type Marketplace { api: web.Client }

// The client doesn't retry, since only the engine knows whether a price is still safe to send.
pub fn from_env() -> Marketplace {
  Marketplace { api: web.from_env(url: "MARKETPLACE_URL", bearer: "MARKETPLACE_TOKEN") }
}

// Each entry is read by itself, so that a flaw in one can't spoil the others.
data Listings is Json { listings: List<json.RawJson> }
data Named is Json { id: Text }
data Priced is Json { price: Amount }
data Availability is Json { on_sale: Bool = true }

pub fn Marketplace.prices(self) -> Reading {
  claim if succeeds {
    any web.Client.get_json<Listings>(_, _) returned page { is_true_to(result, page.listings) }
  }

  reading_of(@api.get_json<Listings>("/listings").listings)
}

// A listing is left out or taken to be off sale only if the marketplace said so, and no price is
// made up. A price that's usable is the one in every entry that has its listing on sale.
spec fn is_true_to(reading: Reading, entries: [json.RawJson]) -> Bool {
  (every entry in entries {
    if json.try_decode<Named>(entry.text()) is some(named) {
      on_sale = json.try_decode<Availability>(entry.text())?.on_sale
      reading.get(named.id) is some(listed) and match listed {
        :shown(:on_sale(price)) => on_sale == false
          or (on_sale == true and json.try_decode<Priced>(entry.text())?.price == price)
        :shown(:off_sale) => on_sale == false
        :unpriced => true
      }
    }
  })
    and every id, listed in reading {
      if listed is :shown(showing) {
        any entry in entries {
          json.try_decode<Named>(entry.text())?.id == id
            and json.try_decode<Availability>(entry.text())?.on_sale == (showing is :on_sale(_))
            and if showing is :on_sale(price) {
              json.try_decode<Priced>(entry.text())?.price == price
            }
        }
      }
    }
}

fn reading_of(entries: [json.RawJson]) -> Reading {
  claim is_true_to(result, entries)

  var reading: Reading = Map()
  for entry in entries {
    named = json.try_decode<Named>(entry.text()) else continue
    listed = listed_in(entry)
    reading[named.id] = if reading.get(named.id) is some(earlier) {
      merged(earlier, listed)
    } else {
      listed
    }
  }

  reading
}

fn listed_in(entry: json.RawJson) -> Listed {
  availability = json.try_decode<Availability>(entry.text()) else return :unpriced
  if not availability.on_sale { return :shown(:off_sale) }
  priced = json.try_decode<Priced>(entry.text()) else return :unpriced
  :shown(:on_sale(priced.price))
}

// For a listing that has two entries. It's safer to take it to be on sale, and to trust neither of
// two prices.
fn merged(one: Listed, other: Listed) -> Listed {
  if one == other or other is :shown(:off_sale) { return one }
  if one is :shown(:off_sale) { other } else { :unpriced }
}

table action_for(from: Showing, to: Showing) -> Str {
  _           | :off_sale   => "hide"
  :off_sale   | :on_sale(_) => "show"
  :on_sale(_) | :on_sale(_) => "price"
}

fn address_of(permit: Edit) -> Url {
  "/listings/{permit.listing}/{action_for(permit.from, permit.to)}"
}

// How long to hold off when the marketplace is down or busy, and doesn't say.
const default_delay = 10s

spec fn says_yes(sent: web.SendResult) -> Bool {
  sent is :response(response) and response.status is 200 | 204
}

// Whether it's certain that the edit had no effect, and never will.
spec fn says_no(sent: web.SendResult) -> Bool {
  sent is :not_sent(_) | :invalid(_)
    or (sent is :response(response) and 400 <= response.status < 500 and response.status != 408)
}

// A peer that hangs up, or rejects our certificate, may have been sent some of the call by then.
spec fn never_left(sent: web.SendResult) -> Bool {
  sent is :invalid(_)
    or (sent is :not_sent(why) and why is not :peer_closed | :needs_client_certificate)
}

// This is a POST, because a PUT may be sent again, and the first copy could then arrive after a
// later edit. Returns how it ended, and the details for the log.
pub fn Marketplace.send_edit(self, permit: Edit) -> (Answer, Text) {
  claim before web.Client.send(_, path, call) {
    path == address_of(permit)
      and call.method == "POST"
      and call.body is :json(body)
      and match permit.to {
        :on_sale(price) => json.try_decode<Priced>(body) == Priced { price }
        :off_sale => body == "\{}"
      }
  }

  claim web.Client.send.calls.size == 1
  claim any web.Client.send(_, _, _) returned sent {
    (result.0 is :confirmed) == says_yes(sent)
      and (result.0 is :refused | :try_later(_) | :unsent(_) | :unsendable) == says_no(sent)
      and (result.0 is :unsent(_) | :unsendable) == never_left(sent)
  }

  body: Text = if permit.to is :on_sale(price) { json.encode(Priced { price }) } else { "\{}" }
  call = web.Request { method: "POST", body: :json(body) }
  sent = @api.send(address_of(permit), call)
  (answer_of(sent, Clock.now()), sent.describe())
}

// Anything that doesn't plainly say yes or no is lost. That includes a 202, which only promises.
fn answer_of(sent: web.SendResult, now: Moment) -> Answer {
  match sent {
    :response(response) => match response.status {
      200 | 204 => :confirmed
      429 => :try_later(response.retry_after(now) else default_delay)
      408 => :lost
      400..=499 => :refused
      else => :lost
    }
    :not_sent(:peer_closed | :needs_client_certificate) => :try_later(default_delay)
    :not_sent(_) => :unsent(default_delay)
    :invalid(_) => :unsendable
    :too_large(_, _) | :truncated(_, _) | :lost(_) | :timed_out | :canceled(_) => :lost
  }
}
