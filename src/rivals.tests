const phone = Product("Pixel 8", 128, :good)
const start = Moment.epoch()

fn Rivals.hear(edit self, price: Amount?, at: Duration, seller: Str = "bot") -> Moment? {
  @add(Offer { seller, product: phone, price }, Rules {}, start + at)
}

// We set a price at each `interval`, and the rival answers it after `delay`, with `cut` off.
// Returns the round in which it's recognized.
fn Rivals.duel(edit self, interval: Duration, delay: Duration, cut: Amount) -> Int? {
  for round in 1..=10 {
    ours: Amount = 1000 - Amount(10) * round
    @note_our_price(phone, ours, start + interval * round)
    if @hear(ours - cut, interval * round + delay) is not none { return round }
  }

  none
}

test "a seller's latest offer stands until it's withdrawn or a day old" {
  var rivals = Rivals()
  _ = rivals.hear(900, 0s)
  _ = rivals.hear(950, 1h)
  _ = rivals.hear(800, 1h, seller: "ann")
  _ = rivals.hear(none, 2h, seller: "ann")
  rivals.forget_old(Rules {}, start + 24h)
  expect rivals.offers_for(phone, start + 24h) == [Standing { seller: "bot", price: 950 }]
  rivals.forget_old(Rules {}, start + 25h)
  expect rivals.offers_for(phone, start + 25h).is_empty()
}

test "the third quick undercut or match pauses the contest for an hour" {
  var rivals = Rivals()
  expect rivals.duel(10m, 5m, cut: each(0, 1)) == 3
  expect rivals.offers_for(phone, start + 94m)[0].is_paused
  expect not rivals.offers_for(phone, start + 95m)[0].is_paused
}

test "slow or occasional undercuts aren't a contest" {
  var rivals = Rivals()
  (interval, delay) = each((10m, 301s), (31m, 1s))
  expect rivals.duel(interval, delay, cut: 1) is none
}

test "each of our prices is undercut only once" {
  var rivals = Rivals()
  rivals.note_our_price(phone, 1000, start)
  for _ in 0..5 {
    expect rivals.hear(999, 1s) is none and rivals.hear(1001, 1s) is none
  }
}

test "a seller that was cheaper all along isn't undercutting us" {
  var rivals = Rivals()
  _ = rivals.hear(500, 0s)
  for _ in 0..5 {
    rivals.note_our_price(phone, 1000, start)
    expect rivals.hear(500, 1s) is none
  }
}

test "a pause is for one seller, and relisting doesn't end it" {
  var rivals = Rivals()
  expect rivals.duel(1m, 1s, cut: 1) == 3
  _ = rivals.hear(none, 4m)
  _ = rivals.hear(900, 5m)
  _ = rivals.hear(950, 5m, seller: "ann")
  expect rivals.offers_for(phone, start + 5m) == [
    Standing { seller: "bot", price: 900, is_paused: true },
    Standing { seller: "ann", price: 950 },
  ]
}
