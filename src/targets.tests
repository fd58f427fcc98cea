import ./rivals { Standing }
import ./samples {
  Sketch, Style, at_price, family_of, fixed, listed_at, member, price_of, returning,
}

fn explained(take members: List<Member>, pricing: Pricing = Pricing {}) -> List<Text> {
  targets_for(Family(members), pricing).map(target => "{target.price} {target.reason.explain()}")
}

fn prices(take members: List<Member>, pricing: Pricing = Pricing {}) -> List<Zloty> {
  targets_for(Family(members), pricing).map(target => target.price)
}

test "a listing follows the cheapest offer that it can beat, up or down" {
  offers: List<Standing> = [
    Standing { seller: "ann", price: 1200 },
    Standing { seller: "typo", price: 1 },
    Standing { seller: "bob", price: 1100 },
  ]
  expect explained([Member { ..member(:good, each(900, 1500)), offers }])
    == ["1099.00 to beat bob at 1100.00"]
}

test "a target is between the floor and the list price, and the floor comes first" {
  expect prices([member(:good, 900)]) == [2000]
  expect prices([member(:good, 900, ann: 3000)]) == [2000]
  expect prices([member(:good, 900, ann: 499.99)]) == [2000]
  expect targets_for(Family([member(:good, 900, ann: 500.5)]), Pricing {})
    == [Target { price: 500, reason: :floor }]
  expect prices([member(:good, 900, floor: 2100)]) == [2100]
}

test "a paused rival isn't followed, but others still are" {
  bot = Standing { seller: "bot", price: each(400, 800), is_paused: true }
  expect explained([Member { ..member(:good, 900), offers: [bot] }])
    == ["900.00 held while the contest with bot is paused"]
  expect prices([
    Member { ..member(:good, 900), offers: [bot, Standing { seller: "ann", price: 850 }] },
  ]) == [849]
}

test "a better phone's competition pulls the worse ones down" {
  expect explained([
    member(:very_good, 1500, ann: 1001, storage_gb: 256),
    member(:very_good, 1400),
    member(:fair, 1300),
    member(:like_new, 1450, ann: 1401),
  ])
    == [
      "910.00 to stay below 128-very_good",
      "950.00 to stay below 256-very_good",
      "1400.00 to beat ann at 1401.00",
      "1000.00 to beat ann at 1001.00",
    ]
}

test "a worse phone's floor pushes the better ones up" {
  dear = member(:fair, 900, floor: 1000)
  expect explained([dear, member(:good, 950, ann: 1020.5)])[1] == "1020.00 to stay above 128-fair"
}

test "a listing that's sold out makes room, and pulls nothing down" {
  sold_out = member(:good, 900, ann: 600, phones: 0)
  expect prices([member(:fair, 800, ann: 801), sold_out]) == [800, 900]
  expect prices([member(:fair, 800, ann: 1001), sold_out]) == [1000, 1020]
}

test "the cost of a phone that's gone doesn't lift the better ones, while its listing stays put" {
  sold_out = member(:fair, 1000, floor: 1700, phones: 0)
  expect explained([sold_out, member(:good, 1300, ann: 1250)])
    == ["1000.00 no reason to change", "1249.00 to beat ann at 1250.00"]
}

test "a sold-out listing that's under its floor goes all the way up to it to make room" {
  sold_out = member(:good, 1000, floor: 1700, phones: 0)
  best = member(:like_new, 1300, ann: 1251)
  expect prices([member(:fair, 900, ann: 1101), sold_out]) == [1100, 1700]
  expect prices([member(:fair, 900, ann: 1101), sold_out, best]) == [980, 1000, 1250]
  expect prices([member(:fair, 900, ann: 1101, floor: 1001), sold_out, best]) == [1100, 1700, 2000]
}

test "an offer that's out of reach once a sold-out listing has made room isn't chased before" {
  sold_out = member(:fair, each(500, 534), floor: 525, phones: 0)
  best = member(:very_good, 700, ann: 625, storage_gb: 256)
  expect prices([member(:fair, 500, storage_gb: 64), sold_out, best]) == [1860, 1910, 2000]
}

test "the others fit around a listing that can't be edited, if need be with no gap" {
  uneditable = fixed(member(:good, 900))
  expect prices([member(:fair, 800), uneditable, member(:very_good, 950, ann: 920)])
    == [880, 900, 920]
  expect prices([member(:fair, 800, floor: 900), uneditable]) == [900, 900]
}

test "targets cover their floors and keep the gaps, and are stable once reached" (
  sketches: List<Sketch>,
) {
  family = family_of(sketches.filter(sketch => sketch.floor is not none))
  targets = targets_for(family, Pricing {})
  var reached = List<Member>(), staying = List<Int>()
  for i, one in family.members {
    if one.floor() is some(floor) and targets[i].price < floor {
      expect one.state is :sold_out(price, _) and targets[i].price == price
      staying.push(i)
    }
  }

  for i, one in family.members {
    for j, other in family.members {
      if not one.product.is_below(other.product) { continue }

      // The gaps give way under a sold-out listing that stays under its floor.
      is_squeezed = staying.has(j) or family.above(j).any(k => staying.has(k))
      expect targets[i].price + (if is_squeezed { 0 } else { 20 }) <= targets[j].price
    }

    reached.push(at_price(one, targets[i].price))
  }

  expect prices(reached) == targets.map(target => target.price)
}

// ## Prices that end in 9

const nines = Pricing { end_in_9: true }

test "without end_in_9, rounding changes no target" (sketches: List<Sketch>) {
  (family, pricing) = (family_of(sketches), Pricing {})
  with_gaps = floors_with_gaps(family, own_floors(family), pricing)
  rounding = Rounding(family, own_floors(family), pricing)
  var targets = wishes(family, with_gaps, rounding, pricing)
  for at, one in reverse family.members {
    expect rounding.lowest_offer(at) <= with_gaps[at].price and not rounding.is_pinned(at)
    expect rounding.round(at, targets[at]) == targets[at]
    if one.state is :fixed(_) { continue }
    targets[at] = fitted_under_better(family, at, targets, with_gaps[at], pricing)
    expect rounding.round_in_order(at, targets[at], targets) == targets[at]
  }
}

test "a price is rounded to the nearest that ends in 9" {
  expect nines.round_down(each(749, 749.01, 754, 758.99)) == 749
  expect nines.round_up(each(739.01, 740, 748.99, 749)) == 749
  expect nines.round_down(8.99) < 0 and nines.round_up(0) == 9
}

test "a target is rounded down, and keeps its reason" {
  offers: List<Standing> = [
    Standing { seller: "bob", price: 758 },
    Standing { seller: "ann", price: 755 },
  ]
  expect explained([Member { ..member(:good, 900), offers }], nines)
    == ["749.00 to beat ann at 755.00"]
  expect prices([member(:good, 900, ann: each(750, 759.99))], nines) == [749]
  expect prices([member(:good, each(900, 2000))], nines) == [1999]
}

test "a gap is measured from the better phone's rounded target" {
  members = [member(:fair, 900), member(:good, 950), member(:very_good, 1000, ann: 759)]
  expect prices(members, Pricing { ..nines, grade_gap: 25 }) == [689, 719, 749]
}

test "a target is rounded up if it would go under its floor, or under 9" {
  low = each(
    listed_at(500, :good, 900),
    listed_at(505, :good, 900),
    member(:good, 900, ann: 509.99),
  )
  expect targets_for(Family([low]), nines) == [Target { price: 509, reason: :floor }]
  expect prices([member(:good, 900, floor: 2109)], nines) == [2109]
  expect prices([member(:good, 900, floor: 2109.01)], nines) == [2119]
  expect prices([Member { ..member(:good, 900, floor: 0), list_price: each(0, 8.99) }], nines)
    == [9]
}

test "a target is rounded up if it would go under a worse phone, but not to keep a gap" {
  uneditable = fixed(member(:fair, 754))
  expect explained([uneditable, member(:good, 900, ann: 759)], Pricing { ..nines, grade_gap: 0 })[1]
    == "759.00 to stay above 128-fair"
  expect prices([uneditable, member(:good, 900, ann: 776)], nines) == [754, 769]
  expect prices([member(:fair, 900), member(:good, 950, ann: 525)], nines) == [509, 519]
}

test "a listing stays where it is if no price that ends in 9 fits" {
  uneditable = fixed(member(:good, 505))
  expect explained([member(:fair, each(500, 503, 505)), uneditable], nines)[0]
    .ends_with("no reason to change")
}

test "no target is rounded up past the largest amount" {
  dear = member(:fair, 900, floor: 999_990)
  expect prices([dear, member(:good, 950)], nines) == [999_999, 999_999]
}

test "a listing that's held by a pause isn't moved for its ending" {
  price: Amount = each(503, 758)
  bot = Standing { seller: "bot", price: 502, is_paused: true }
  held = Member { ..member(:good, price), offers: [bot] }
  expect explained([held], nines) == ["{price} held while the contest with bot is paused"]
  expect prices([held, member(:very_good, 900, phones: 0)], nines)[0] == price
}

test "a sold-out listing keeps its ending, or is rounded up to make room" {
  pricing = Pricing { ..nines, grade_gap: 25 }
  sold_out = member(:good, 900, phones: 0)
  expect prices([member(:fair, 800, ann: 801), sold_out], pricing) == [799, 900]
  expect prices([member(:fair, 800, ann: 1001), sold_out], pricing) == [999, 1029]
  expect prices(
    [member(:fair, 800, ann: 1001), member(:good, 900, floor: 1700, phones: 0)],
    pricing,
  ) == [999, 1709]
  expect prices([member(:fair, 800, ann: 929, floor: 925), sold_out], pricing) == [929, 959]
}

test "a sold-out listing under its floor makes way only if a worse one can't be left under it" {
  pricing = Pricing { ..nines, grade_gap: 0 }
  sold_out = member(:good, 505, floor: 600, phones: 0)
  best = member(:like_new, 900, ann: 551)
  expect prices([listed_at(503, :fair, 503), sold_out, best], pricing)[1..] == [505, 549]
  expect prices([listed_at(503, :fair, 490), sold_out, best], pricing) == [509, 609, 1999]
}

test "rounded targets are what a plain search finds, from the best phone down" (
  sketches: List<Sketch>,
) {
  style = each(Style.rounded, Style.crowded, Style.crowded_no_gap)
  in_stock = sketches.filter(sketch => sketch.floor is not none and not sketch.is_sold_out)
  family = family_of(in_stock, style)
  pricing = style.pricing()
  lowest = floors_with_gaps(family, own_floors(family), Pricing { ..pricing, end_in_9: false })
  targets = targets_for(family, pricing)
  for at, one in family.members {
    floors = (family.below(at) + [at]).filter_map(i => family.members[i].floor())
    allowed = List
      .filled_by(200, tens => Zloty(10 * tens + 9))
      .filter(price => floors.all(floor => floor <= price))
    offers = one.offers.filter(offer => allowed.any(price => price <= offer.price))
    var asked = competitive_price(Member { ..one, offers }, lowest[at].price, pricing).price
    var cap = max_amount
    for i in family.above(at) {
      asked = min(asked, targets[i].price - pricing.gap(one, family.members[i]))
      cap = min(cap, targets[i].price)
    }

    asked = min(max(asked, lowest[at].price), cap)
    expect targets[at].price == (allowed.last_where(price => price <= asked) else allowed[0])
  }
}

test "rounded targets are in order, end in 9 unless they stay put, and are stable once reached" (
  sketches: List<Sketch>,
  paused: List<Bool>,
) {
  style = each(Style.rounded, Style.crowded, Style.crowded_no_gap)
  var members = family_of(sketches.filter(sketch => sketch.floor is not none), style).members
  for at, edit one in members {
    if paused.get(at) == true {
      one.offers.push(Standing { seller: "bot", price: 1, is_paused: true })
    }
  }

  targets = prices(members, style.pricing())
  for i, one in members {
    if targets[i] != price_of(one) {
      expect "{targets[i]}".ends_with("9.00") and one.floor() is some(floor) and targets[i] >= floor
    }

    for j, other in members {
      if one.product.is_below(other.product) { expect targets[i] <= targets[j] }
    }
  }

  // A sold-out listing's floor counts once it's over it, which can put an offer out of reach.
  var is_lifted = false
  for i, edit one in members {
    if one.state is :sold_out(price, floor) and price < floor <= targets[i] { is_lifted = true }

    one = at_price(one, targets[i])
  }

  again = prices(members, style.pricing())
  for i in 0..members.size {
    expect again[i] == targets[i] or (is_lifted and again[i] > targets[i])
  }
}

test "an offer changes no target unless its listing then aims at or under that offer" (
  sketches: List<Sketch>,
  paused: List<Bool>,
  coming_back: List<Bool>,
) {
  style = each(Style.all)
  var members = family_of(sketches, style).members
  for at, edit one in members {
    if paused.get(at) == true {
      one.offers.push(Standing { seller: "bot", price: 1, is_paused: true })
    }

    if coming_back.get(at) == true and one.state is not :fixed(_) { one = returning(one) }
  }

  targets = prices(members, style.pricing())
  for at, one in members {
    asked = one.offers.first_where(offer => not offer.is_paused)?.price else continue
    var without = copy members
    without[at].offers.retain(offer => offer.is_paused)
    expect targets[at] <= asked or targets == prices(without, style.pricing())
  }
}

test "an offer isn't followed only to be dropped once a sold-out listing is rounded over its floor" {
  sold_out = member(:good, each(500, 509), floor: 503, phones: 0)
  (fair, best) = (member(:fair, 500), member(:very_good, 500, ann: 500))
  expect prices([fair, sold_out, best], Pricing { ..nines, grade_gap: 0 }) == [1999, 1999, 1999]
}
