const phone = Product("Pixel 8", 128, :good)
const start = Moment.epoch()

fn Rivals.hear(edit self, price: Amount?, at: Duration, seller: Str = "bot") -> Moment? {
  @add(Offer { seller, product: phone, price }, ContestRules {}, lead: 1, now: start + at)
}

// We set a price at each `interval`, and the rival answers it after `delay`, with `cut` off.
// Returns the round in which it's recognized.
fn Rivals.duel(edit self, interval: Duration, delay: Duration, cut: Amount) -> Int? {
  for round in 1..=10 {
    ours: Amount = 1000 - Amount(10) * round
    @note_our_price(phone, ours, start + interval * round)
    if @hear(ours - cut, interval * round + delay) is not none { return round }
  }

  none
}

test "a seller's latest offer stands until it's withdrawn or a day old" {
  var rivals = Rivals()
  _ = rivals.hear(900, 0s)
  _ = rivals.hear(950, 1h)
  _ = rivals.hear(800, 1h, seller: "ann")
  _ = rivals.hear(none, 2h, seller: "ann")
  rivals.forget_old(ContestRules {}, start + 24h)
  expect rivals.offers_for(phone, start + 24h) == [Standing { seller: "bot", price: 950 }]
  rivals.forget_old(ContestRules {}, start + 25h)
  expect rivals.offers_for(phone, start + 25h).is_empty()
}

test "the third quick undercut or match pauses the contest for an hour" {
  var rivals = Rivals()
  expect rivals.duel(10m, 5m, cut: each(0, 1)) == 3
  expect rivals.offers_for(phone, start + 94m)[0].is_paused
  expect not rivals.offers_for(phone, start + 95m)[0].is_paused
}

test "slow or occasional undercuts aren't a contest" {
  var rivals = Rivals()
  (interval, delay) = each((10m, 301s), (31m, 1s))
  expect rivals.duel(interval, delay, cut: 1) is none
}

test "each of our prices is undercut only once" {
  var rivals = Rivals()
  rivals.note_our_price(phone, 1000, start)
  for _ in 0..5 {
    expect rivals.hear(999, 1s) is none and rivals.hear(1001, 1s) is none
  }
}

test "a seller that was cheaper all along isn't undercutting us" {
  var rivals = Rivals()
  _ = rivals.hear(500, 0s)
  for _ in 0..5 {
    rivals.note_our_price(phone, 1000, start)
    expect rivals.hear(500, 1s) is none
  }
}

test "a pause is for one seller, and relisting doesn't end it" {
  var rivals = Rivals()
  expect rivals.duel(1m, 1s, cut: 1) == 3
  _ = rivals.hear(none, 4m)
  _ = rivals.hear(900, 5m)
  _ = rivals.hear(950, 5m, seller: "ann")
  expect rivals.offers_for(phone, start + 5m) == [
    Standing { seller: "bot", price: 900, is_paused: true },
    Standing { seller: "ann", price: 950 },
  ]
}

// ## Against a plain history

type Seconds = Int where 0 <= it <= 12
type Price = Int where 1 <= it <= 3
type Rounds = Int where 1 <= it <= 3

// `duel` is a new price of ours, which a seller then takes the lead from.
type Step = ours(Price) | theirs(is_bot: Bool, Price?) | duel(is_bot: Bool, Seconds) | pass(Seconds)

data Event { at: Int, seller: Text, price: Amount? }

const short_rules = ContestRules {
  reaction_seconds: 4s,
  pause_seconds: 12s,
  offer_life_seconds: 1h,
}

// When the seller undercut each of our prices, if it did so quickly.
fn undercut_times(history: [Event], seller: Str) -> List<Int> {
  var times = List<Int>()
  for i, ours in history {
    if ours.seller != "us" { continue }
    our_price = ours.price else panic("we never withdraw")
    for j in i + 1..history.size {
      event = history[j]
      if event.seller == "us" or event.at - ours.at > 4 { break }
      before = history[..j].last_where(earlier => earlier.seller == seller)?.price
      was_ahead = before is some(price) and price <= our_price
      if event.seller == seller
          and not was_ahead
          and event.price is some(new)
          and new <= our_price {
        times.push(event.at)
        break
      }
    }
  }

  times
}

fn is_paused_by(history: [Event], seller: Str, rounds: Int, now: Int) -> Bool {
  var since_pause = List<Int>(), end = 0
  for time in undercut_times(history, seller) {
    since_pause.push(time)
    if since_pause.count(at => time - at <= 12) >= rounds { (since_pause, end) = ([], time + 12) }
  }

  now < end
}

test "sellers are paused just when a plain reading of the history says so" (
  steps: List<Step>,
  rounds: Rounds,
) {
  rules = ContestRules { ..short_rules, rounds }
  var rivals = Rivals(), history = List<Event>(), now = 0
  for step in steps {
    seen = history.size
    match step {
      :pass(seconds) => now += seconds
      :ours(price) => history.push(Event { at: now, seller: "us", price: Amount(price) })
      :theirs(is_bot, price) => {
        seller = if is_bot { "bot" } else { "ann" }
        history.push(Event { at: now, seller, price: price.map(zloty => Amount(zloty)) })
      }
      :duel(is_bot, delay) => {
        seller = if is_bot { "bot" } else { "ann" }
        history.push(Event { at: now, seller, price: 3 })
        history.push(Event { at: now, seller: "us", price: 2 })
        now += delay / 2
        history.push(Event { at: now, seller, price: 1 })
      }
    }

    for event in history[seen..] {
      if event.seller == "us" and event.price is some(price) {
        rivals.note_our_price(phone, price, start + 1s * event.at)
      } else {
        offer = Offer { seller: event.seller, product: phone, price: event.price }
        _ = rivals.add(offer, rules, lead: 1, now: start + 1s * event.at)
      }
    }

    rivals.forget_old(rules, start + 1s * now)
    expected = ["ann", "bot"].filter_map(seller => Standing {
      seller,
      price: try history.last_where(event => event.seller == seller)?.price,
      is_paused: is_paused_by(history, seller, rounds, now),
    })

    expect rivals.offers_for(phone, start + 1s * now).sorted_by(one => one.seller[..]) == expected
  }
}

test "a pause outlasts the offer that started it" {
  rules = ContestRules { rounds: 1, offer_life_seconds: 1m }
  var rivals = Rivals()
  rivals.note_our_price(phone, 1000, start)
  expect rivals.add(Offer("bot", phone, 999), rules, lead: 1, now: start) == start + 1h
  rivals.forget_old(rules, start + 59m)
  _ = rivals.add(Offer("bot", phone, 900), rules, lead: 1, now: start + 59m)
  expect rivals.offers_for(phone, start + 59m)
    == [Standing { seller: "bot", price: 900, is_paused: true }]
}
