import ./samples { Sketch, family_of, member }

fn explained(take members: List<Member>) -> List<Text> {
  Family(members).targets(Rules {}).map(target => "{target.price} {target.reason.explain()}")
}

fn prices(take members: List<Member>) -> List<Zloty> {
  Family(members).targets(Rules {}).map(target => target.price)
}

test "a listing follows the cheapest offer that it can beat, up or down" {
  offers: List<Standing> = [
    Standing { seller: "ann", price: 1200 },
    Standing { seller: "typo", price: 1 },
    Standing { seller: "bob", price: 1100 },
  ]
  expect explained([Member { ..member(:good, each(900, 1500)), offers }])
    == ["1099.00 to beat bob at 1100.00"]
}

test "a target is between the floor and the list price, and the floor comes first" {
  expect prices([member(:good, 900)]) == [2000]
  expect prices([member(:good, 900, ann: 3000)]) == [2000]
  expect prices([member(:good, 900, ann: 499.99)]) == [2000]
  expect Family([member(:good, 900, ann: 500.5)]).targets(Rules {})
    == [Target { price: 500, reason: :floor }]
  expect prices([Member { ..member(:good, 900), floor: 2100 }]) == [2100]
}

test "a paused rival isn't followed, but others still are" {
  bot = Standing { seller: "bot", price: each(400, 800), is_paused: true }
  expect explained([Member { ..member(:good, 900), offers: [bot] }])
    == ["900.00 held while the contest with bot is paused"]
  expect prices([
    Member { ..member(:good, 900), offers: [bot, Standing { seller: "ann", price: 850 }] },
  ]) == [849]
}

test "a better phone's competition pulls the worse ones down" {
  expect explained([
    member(:very_good, 1500, ann: 1001, storage_gb: 256),
    member(:very_good, 1400),
    member(:fair, 1300),
    member(:like_new, 1450, ann: 1401),
  ])
    == [
      "910.00 to stay below 128-very_good",
      "950.00 to stay below 256-very_good",
      "1400.00 to beat ann at 1401.00",
      "1000.00 to beat ann at 1001.00",
    ]
}

test "a worse phone's floor pushes the better ones up" {
  dear = Member { ..member(:fair, 900), floor: 1000 }
  expect explained([dear, member(:good, 950, ann: 1020.5)])[1] == "1020.00 to stay above 128-fair"
}

test "a listing that's sold out makes room, and pulls nothing down" {
  sold_out = Member { ..member(:good, 900, ann: 600), phones_at_stake: 0 }
  expect prices([member(:fair, 800, ann: 801), sold_out]) == [800, 900]
  expect prices([member(:fair, 800, ann: 1001), sold_out]) == [1000, 1020]
}

test "the cost of a phone that's gone doesn't lift the better ones, while its listing stays put" {
  sold_out = Member { ..member(:fair, 1000), floor: 1700, phones_at_stake: 0 }
  expect explained([sold_out, member(:good, 1300, ann: 1250)])
    == ["1000.00 no reason to change", "1249.00 to beat ann at 1250.00"]
}

test "a sold-out listing that's under its floor goes all the way up to it to make room" {
  sold_out = Member { ..member(:good, 1000), floor: 1700, phones_at_stake: 0 }
  best = member(:like_new, 1300, ann: 1251)
  expect prices([member(:fair, 900, ann: 1101), sold_out]) == [1100, 1700]
  expect prices([member(:fair, 900, ann: 1101), sold_out, best]) == [980, 1000, 1250]
  expect prices([Member { ..member(:fair, 900, ann: 1101), floor: 1001 }, sold_out, best])
    == [1100, 1700, 2000]
}

test "an offer that's out of reach once a sold-out listing has made room isn't chased before" {
  sold_out = Member { ..member(:fair, each(500, 534)), floor: 525, phones_at_stake: 0 }
  best = member(:very_good, 700, ann: 625, storage_gb: 256)
  expect prices([member(:fair, 500, storage_gb: 64), sold_out, best]) == [1860, 1910, 2000]
}

test "the others fit around a listing that can't be edited, if need be with no gap" {
  fixed = Member { ..member(:good, 900), floor: none }
  expect prices([member(:fair, 800), fixed, member(:very_good, 950, ann: 920)]) == [880, 900, 920]
  expect prices([Member { ..member(:fair, 800), floor: 900 }, fixed]) == [900, 900]
}

test "targets cover their floors and keep the gaps, and are stable once reached" (
  sketches: List<Sketch>,
) {
  family = family_of(sketches.filter(sketch => sketch.floor is not none))
  targets = family.targets(Rules {})
  var reached = List<Member>(), staying = List<Int>()
  for i, one in family.members {
    if one.floor is some(floor) and targets[i].price < floor {
      expect one.phones_at_stake == 0 and targets[i].price == one.price
      staying.push(i)
    }
  }

  for i, one in family.members {
    for j, other in family.members {
      if not one.product.is_below(other.product) { continue }

      // The gaps give way under a sold-out listing that stays under its floor.
      is_squeezed = staying.has(j) or family.above(j).any(k => staying.has(k))
      expect targets[i].price + (if is_squeezed { 0 } else { 20 }) <= targets[j].price
    }

    reached.push(Member { ..one, price: targets[i].price })
  }

  expect prices(reached) == targets.map(target => target.price)
}

// ## Prices that end in 9

const nines = Rules { end_in_9: true }

test "a price is rounded to the nearest that ends in 9" {
  expect nines.round_down(each(749, 749.01, 754, 758.99)) == 749
  expect nines.round_up(each(739.01, 740, 748.99, 749)) == 749
  expect nines.round_down(8.99) < 0 and nines.round_up(0) == 9
}
