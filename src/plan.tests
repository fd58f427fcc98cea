import ./board { Board, Showing }
import ./money { Amount }
import ./rivals { Standing }
import ./samples {
  Sketch, Step, Style, at_price, family_of, fixed, floor_of, is_returning, listed_at, member,
  no_fees, phones_of, price_of, put_in_order, returning,
}

fn plan_for(
  take members: List<Member>,
  leaving: [Member] = [],
  pricing: Pricing = Pricing {},
) -> Plan {
  make([Family(members)], leaving, pricing)
}

fn Move.price(self) -> Amount { @to.price() else panic("no listing is leaving") }

fn moves_for(plan: Plan, goal: Str) -> List<Text> {
  group = plan.groups.first_where(group => group.goal == goal) else return []
  group.moves.map(move => "{move.listing} {move.to.describe()}")
}

test "a cut starts with the worst grade" {
  plan = plan_for([member(:fair, 900), member(:good, 950), member(:very_good, 1000, ann: 801)])
  expect moves_for(plan, "128-very_good")
    == ["128-fair 760.00", "128-good 780.00", "128-very_good 800.00"]
}

test "a rise starts with the best grade" {
  plan = plan_for([member(:fair, 900), member(:good, 950), member(:very_good, 1000)])
  expect moves_for(plan, "128-fair")
    == ["128-very_good 2000.00", "128-good 1980.00", "128-fair 1960.00"]
}

test "a relative that isn't in the way isn't part of the group" {
  plan = plan_for([member(:fair, 790), member(:good, 1000, ann: 801)])
  expect moves_for(plan, "128-good") == ["128-good 800.00"]
}

test "prices that begin back to front are mended without another wrong one" {
  plan = plan_for([member(:fair, 1200), member(:good, 800, ann: 1001)])
  expect moves_for(plan, "128-good") == ["128-good 1200.00", "128-fair 980.00", "128-good 1000.00"]
}

test "a change is worth an edit once enough money is at stake" {
  expect plan_for([member(:good, 1000, ann: 999, phones: 2)]).groups.is_empty()
  expect plan_for([member(:good, 1000, ann: 999, phones: 3)]).groups[0].stake == 6
}

test "mending comes first, and then the most money for each edit" {
  families = [
    Family([Member { ..member(:good, 1000, ann: 901), id: "100 in one edit" }]),
    Family([Member { ..member(:good, 1000, ann: 961, phones: 3), id: "120 in one edit" }]),
    Family([
      member(:fair, 1000, phones: 0),
      Member { ..member(:good, 1000, ann: 851), id: "150 in two edits" },
    ]),
    Family([
      member(:fair, 1001, ann: 981, phones: 0),
      Member { ..member(:good, 1000, ann: 1001), id: "on target" },
    ]),
    Family([Member { ..member(:good, 499.99, ann: 501), id: "under its floor" }]),
  ]
  expect make(families, [], Pricing {}).groups.map(group => group.goal)
    == ["under its floor", "128-fair", "120 in one edit", "100 in one edit", "150 in two edits"]
}

test "a listing is stuck if its floor is above a better one that can't be edited" {
  plan = plan_for([member(:fair, each(800, 900), floor: 950), fixed(member(:good, 900))])
  expect plan == Plan { groups: [], stuck: [("128-fair", :under_floor)] }
}

test "a listing is lifted over its floor even if a better one is stuck under its own" {
  plan = plan_for([
    member(:fair, 700, floor: 750),
    member(:good, 800, floor: 950),
    fixed(member(:like_new, 900)),
  ])
  expect moves_for(plan, "128-fair") == ["128-fair 780.00"]
  expect plan.stuck == [("128-good", :under_floor)]
}

test "a listing is lifted past its target if a worse one is stuck above that" {
  plan = plan_for([
    member(:fair, 1000, floor: 800),
    member(:good, 800, ann: 901, floor: 850),
    fixed(member(:fair, 700, storage_gb: 256)),
  ])
  expect moves_for(plan, "128-good") == ["128-good 1000.00"]
}

test "a rise that makes room for a floor is mending, even if the target is out of reach" {
  plan = plan_for([
    member(:good, 500, storage_gb: 64, floor: 525),
    member(:very_good, 500, storage_gb: 64),
    fixed(member(:fair, 625)),
    member(:good, 525, storage_gb: 256),
    fixed(member(:very_good, 600, storage_gb: 256)),
  ])
  expect plan.groups[0].need == :under_floor
  expect moves_for(plan, "64-good") == ["64-very_good 550.00", "64-good 525.00"]
}

test "the order is mended by a cut if there's no headroom to be had" {
  plan = plan_for([member(:fair, 1200), member(:good, 800), fixed(member(:like_new, 900))])
  expect moves_for(plan, "128-fair") == ["128-fair 800.00"] and plan.stuck.is_empty()
}

test "a listing leaves its target to mend the order, if the other one can't move" {
  plan = plan_for([
    member(:very_good, 600, ann: 601, storage_gb: 64),
    fixed(member(:fair, 750)),
    member(:very_good, 550),
    fixed(member(:very_good, 700, storage_gb: 256)),
  ])
  expect moves_for(plan, "64-very_good") == ["64-very_good 550.00"]
}

test "a sold-out listing goes up to its floor if mending the order needs the headroom" {
  plan = plan_for([
    member(:fair, 1100, ann: 951, floor: 950),
    member(:good, 900, ann: 971),
    member(:very_good, 1000, floor: 1200, phones: 0),
    member(:like_new, 1150, ann: 1101),
  ])
  expect moves_for(plan, "128-fair")
    == ["128-like_new 2000.00", "128-very_good 1200.00", "128-good 1100.00", "128-fair 950.00"]
}

// ## Taking off

fn ranked(plan: Plan) -> List<Text> {
  plan.groups.map(group => {
    "{group.need.name}: {group.moves.map(move => "{move.listing} {move.to.describe()}").join(", ")}"
  })
}

test "taking off comes after mending, in the order given, and before any stake" {
  families = [
    Family([Member { ..member(:good, 1000, ann: 601), id: "rich" }]),
    Family([Member { ..member(:good, 499, ann: 501), id: "cheap" }]),
  ]
  expect ranked(make(families, [member(:like_new, 3000), member(:fair, 400)], Pricing {})) == [
    "under_floor: cheap 500.00",
    "sold_out: 128-like_new off sale",
    "sold_out: 128-fair off sale",
    "off_target: rich 600.00",
  ]
}

test "taking off counts as mending a floor only if it's in the way" {
  leaving = [member(:good, 900), member(:like_new, 960)]
  expect ranked(plan_for([member(:fair, 499, ann: 951)], leaving)) == [
    "under_floor: 128-good off sale, 128-fair 950.00",
    "sold_out: 128-good off sale",
    "sold_out: 128-like_new off sale",
  ]
}

test "a floor that's mended the long way still comes first, with any taking off that it needs" {
  plan = plan_for(
    [
      member(:fair, 700, floor: 890),
      member(:good, 750),
      fixed(member(:fair, 1000, storage_gb: 256)),
      member(:good, 895, storage_gb: 256),
      fixed(member(:like_new, 900, storage_gb: 256)),
      member(:like_new, 950, storage_gb: 64),
    ],
    [member(:very_good, 800)],
  )
  expect ranked(plan)[..2] == [
    "under_floor: 128-very_good off sale, 128-good 895.00, 128-fair 890.00",
    "out_of_order: 64-like_new 850.00",
  ]
}

test "a listing that's out of order only with one that's leaving is mended by taking that off" {
  plan = plan_for([member(:good, 800, ann: 701)], [member(:fair, 900)])
  expect ranked(plan)[0] == "out_of_order: 128-fair off sale" and plan.groups[0].stake == 100
}

test "taking off mends the order with a listing that can't be edited, or is leaving too" {
  (fair, good) = (member(:fair, 900), fixed(member(:good, 800)))
  expect ranked(plan_for([good], [fair])) == ["out_of_order: 128-fair off sale"]
  expect ranked(plan_for([], [fair, good]))
    == ["out_of_order: 128-fair off sale", "sold_out: 128-good off sale"]
}

// ## Bringing back

test "relatives that are in the way of a returning listing move first" {
  plan =
    plan_for([member(:fair, 900), returning(member(:good, 0, ann: 801)), member(:like_new, 950)])
  expect moves_for(plan, "128-good") == ["128-fair 780.00", "128-good 800.00"]
  expect moves_for(plan, "128-fair") == ["128-fair 780.00"]
}

test "a listing comes back at its floor, with its whole price at stake, however little that is" {
  one = returning(Member { ..member(:good, 0, floor: 2, phones: 2), list_price: 1 })
  expect ranked(plan_for([one])) == ["restocked: 128-good 2.00"]
  expect plan_for([one]).groups[0].stake == 4
}

test "bringing back ranks among the off-target listings" {
  families = [
    Family([Member { ..member(:good, 1000, ann: 901), id: "100" }]),
    Family([Member { ..returning(member(:good, 0, ann: 601)), id: "600" }]),
    Family([Member { ..member(:good, 1000), id: "1000" }]),
  ]
  expect make(families, [], Pricing {}).groups.map(group => group.goal) == ["1000", "600", "100"]
}

test "a paused seller's offer has no bearing on the price that a listing comes back at" {
  offers: List<Standing> = [Standing { seller: "bot", price: 800, is_paused: true }]
  expect ranked(plan_for([returning(Member { ..member(:good, 0), offers })]))
    == ["restocked: 128-good 2000.00"]
}

test "a listing whose target is out of reach comes back as near to it as it can" {
  plan = plan_for([
    returning(member(:good, 0, storage_gb: 64)),
    member(:good, 600),
    fixed(member(:fair, 1000)),
    fixed(member(:good, 900, storage_gb: 256)),
  ])
  expect moves_for(plan, "64-good") == ["64-good 600.00"]
}

test "a relative makes way for a returning listing even if its own target is out of reach" {
  plan = plan_for([
    returning(member(:fair, 0, storage_gb: 64, floor: 525)),
    fixed(member(:good, 575, storage_gb: 64)),
    member(:fair, 500),
    member(:good, 525),
    fixed(member(:very_good, 550)),
  ])
  expect moves_for(plan, "64-fair") == ["128-fair 525.00", "64-fair 525.00"]
}

test "a listing isn't said to be stuck off sale if it can come back once a relative is mended" {
  plan = plan_for([
    member(:good, 600, storage_gb: 64, floor: 525, phones: 0),
    fixed(member(:very_good, 500, storage_gb: 64)),
    returning(member(:like_new, 0, ann: 575, storage_gb: 64)),
    member(:like_new, 575),
  ])
  expect moves_for(plan, "64-like_new") == ["128-like_new 2000.00", "64-like_new 600.00"]
  expect not plan.stuck.has(("64-like_new", :restocked))
}

test "no relative is moved for a listing that can't come back" {
  others = [member(:good, 700, ann: 701), fixed(member(:like_new, 800))]
  expect plan_for([returning(member(:fair, 0, floor: 800.01))] + others)
    == Plan { groups: [], stuck: [("128-fair", :restocked)] }
  expect moves_for(plan_for([returning(member(:fair, 0, floor: 800))] + others), "128-fair")
    == ["128-good 800.00", "128-fair 800.00"]
}

// ## Prices that end in 9

const nines = Pricing { end_in_9: true }

test "the stake is measured to the rounded price" {
  expect plan_for([member(:good, 753.99, ann: 759)], pricing: nines).groups.is_empty()
  expect plan_for([member(:good, 754, ann: 755)], pricing: nines).groups[0].stake == 5
}

test "a listing that's over its exact floor isn't mended, though the rounded one is higher" {
  expect ranked(plan_for([listed_at(505, :good, 505)], pricing: nines)).is_empty()
  expect ranked(plan_for([listed_at(505, :good, 500)], pricing: nines))
    == ["off_target: 128-good 509.00"]
  expect ranked(plan_for([listed_at(505, :good, 499.99)], pricing: nines))
    == ["under_floor: 128-good 509.00"]
}

test "a listing that goes past its target is rounded up, over the worse one" {
  plan = plan_for([member(:fair, 1200), member(:good, 800, ann: 1001)], pricing: nines)
  expect moves_for(plan, "128-good") == ["128-good 1209.00", "128-fair 979.00", "128-good 999.00"]
}

test "a listing whose target is out of reach is rounded down, under the better one" {
  uneditable = fixed(member(:like_new, 900))
  plan = plan_for([member(:fair, 1200), member(:good, 800), uneditable], pricing: nines)
  expect moves_for(plan, "128-fair") == ["128-fair 799.00"]
}

test "no price goes past the largest amount to get over a worse one" {
  worse = member(:fair, 1_000_000)
  expect moves_for(plan_for([worse, member(:good, 800)], pricing: nines), "128-fair")
    == ["128-fair 799.00"]
  expect plan_for([fixed(worse), member(:good, 800)], pricing: nines)
    == Plan { groups: [], stuck: [("128-good", :out_of_order)] }
}

test "a listing is stuck if no price that ends in 9 covers its floor and keeps the order" {
  uneditable = fixed(member(:good, 508.99))
  expect plan_for([member(:fair, 499), uneditable], pricing: nines)
    == Plan { groups: [], stuck: [("128-fair", :under_floor)] }
  expect plan_for([returning(member(:fair, 0)), uneditable], pricing: nines)
    == Plan { groups: [], stuck: [("128-fair", :restocked)] }
}

test "a better listing makes room for a rounded floor, even if it's sold out or held by a pause" {
  offers: List<Standing> = [Standing { seller: "bot", price: 400, is_paused: true }]
  good = member(:good, 505)
  better = if each(true, false) { Member { ..good, offers } } else { member(:good, 505, phones: 0) }

  plan = plan_for([listed_at(500, :fair, 499), better], pricing: Pricing { ..nines, grade_gap: 0 })
  expect moves_for(plan, "128-fair") == ["128-good 509.00", "128-fair 509.00"]
}

test "a sold-out listing goes up to its floor if only a rounded price needs the headroom" {
  sold_out = member(:very_good, 550, floor: 575, phones: 0)
  plan =
    plan_for([member(:fair, 550, ann: 510), member(:good, 500, ann: 530), sold_out], pricing: nines)
  expect moves_for(plan, "128-fair")
    == ["128-very_good 579.00", "128-good 559.00", "128-fair 509.00"]
}

test "a better listing makes room for a rounded price over one that's stuck out of order" {
  between = listed_at(500, :very_good, 500)
  plan = plan_for(
    [
      listed_at(500, :fair, 512),
      fixed(member(:good, 500)),
      if each(true, false) { returning(between) } else { between },
      member(:like_new, 512, phones: 0),
    ],
    pricing: Pricing { ..nines, grade_gap: 0 },
  )
  expect moves_for(plan, "128-very_good") == ["128-like_new 519.00", "128-very_good 519.00"]
}

test "a listing comes back under a better one that has no rounded price to go to" {
  plan = plan_for(
    [
      member(:fair, 575, storage_gb: 64, floor: 550),
      returning(member(:very_good, 0, storage_gb: 64)),
      fixed(member(:fair, 600)),
      member(:very_good, 575),
      fixed(member(:very_good, 600, storage_gb: 256)),
    ],
    pricing: nines,
  )
  expect moves_for(plan, "64-very_good") == ["64-fair 559.00", "64-very_good 569.00"]
}

// ## From any prices

fn board_of(members: [Member]) -> Board {
  var board = Board()
  for one in members {
    showing: Showing = if one.price() is some(price) { :on_sale(price) } else { :off_sale }
    board.observe(one.id, one.product, showing, Moment.epoch())
  }

  board
}

// Returns the listings once no edit is left. As in the program, the plan is made afresh after each
// confirmation.
fn repriced(take members: List<Member>, pricing: Pricing = Pricing {}) -> List<Member> {
  var board = board_of(members), edits = 0
  while make([Family(members)], [], pricing).groups.first() is some(group) {
    expect not pricing.end_in_9 or group.moves.all(one => one.to.describe().ends_with("9.00"))
    move = group.moves[0]
    edit moved = members.first_where(one => one.id == move.listing) else panic("it's a member")
    expect board.begin_edit(move.listing, move.to, floor_of(moved), no_fees) is not none
    board.end_edit(move.listing, :applied, Moment.epoch())
    moved = at_price(moved, move.price())
    edits += 1
    expect edits <= 2 * members.size
  }

  members
}

fn Member.sells_at_a_loss(self) -> Bool { phones_of(self) > 0 and price_of(self) < floor_of(self) }

fn Member.is_out_of_order(self, members: [Member]) -> Bool {
  members.any(other => {
    (@product.is_below(other.product) and price_of(self) > price_of(other))
      or (other.product.is_below(@product) and price_of(other) > price_of(self))
  })
}

test "from any prices, the board allows each move, and the plans come to an end" (
  sketches: List<Sketch>,
  has_fixed_listings: Bool,
) {
  style = each(Style.all)
  family = family_of(sketches.filter(s => has_fixed_listings or s.floor is not none), style)
  members = repriced(family.members, style.pricing())
  if has_fixed_listings { return }
  for one in members {
    expect not one.sells_at_a_loss() and not one.is_out_of_order(members)
  }
}

// If any price is allowed, then so is one of these: a floor or a listing's price, or with end_in_9
// any in their range that has that ending.
fn telling_prices(members: [Member], style: Style) -> List<Amount> {
  if style.end_in_9 { return List.filled_by(200, tens => Amount(499 + 10 * tens)) }
  (members.filter_map(one => one.price()) + members.filter_map(one => one.floor())).sorted()
}

test "nothing is left wrong that one allowed edit would mend, or that the seller isn't told of" (
  sketches: List<Sketch>,
) {
  style = each(Style.all)
  members = repriced(family_of(sketches, style).members, style.pricing())
  var board = board_of(members)
  stuck = plan_for(members, pricing: style.pricing()).stuck.map(one => one.0)
  for one in members {
    floor = one.floor() else continue
    is_wrong = one.sells_at_a_loss() or one.is_out_of_order(members)
    expect stuck.has(one.id) == is_wrong
    if not is_wrong { continue }
    for price in telling_prices(members, style) {
      expect board.begin_edit(one.id, :on_sale(price), floor, no_fees) is none
    }
  }
}

test "from prices in order, a phone stays under its floor only if no series of rises could lift it" (
  sketches: List<Sketch>,
) {
  style = each(Style.all)
  members = put_in_order(family_of(sketches, style).members)

  // The best first, each goes as high as it's allowed to.
  var highest = copy members
  for at, one in reverse members {
    above = highest.filter(other => one.product.is_below(other.product))
    ceiling = style.pricing().round_down(above.map(other => price_of(other)).min() else 5000)
    if one.floor() is some(floor) and floor <= ceiling {
      highest[at] = at_price(one, max(price_of(one), ceiling))
    }
  }

  expect repriced(members, style.pricing()).map(one => one.sells_at_a_loss())
    == highest.map(one => one.sells_at_a_loss())
}

test "a phone ends above its list price only as far as its floor or a worse one's price requires" (
  sketches: List<Sketch>,
) {
  // Each listing's offer becomes its list price, so that floors are often above that.
  opening = family_of(sketches.filter(sketch => sketch.floor is not none)).members.map(one => {
    Member { ..one, list_price: one.offers.first()?.price else 500, offers: [] }
  })

  members = repriced(opening, Pricing { grade_gap: 0, storage_gap: 0, min_stake: 0 })
  for one in members {
    :in_stock(price, floor, _) = one.state else continue
    if price <= one.list_price or price == floor { continue }

    expect members.any(worse => worse.product.is_below(one.product) and worse.price() == price)
  }
}

// Each of the sketches that has a floor is coming back.
fn with_returning(
  staying: [Sketch],
  restocked: [Sketch],
  is_in_order: Bool,
  style: Style,
) -> List<Member> {
  back = family_of(restocked, style).members
    .filter(one => one.state is not :fixed(_))
    .map(one => returning(one))
  var members =
    family_of(staying, style).members.filter(one => back.all(other => other.id != one.id))
  if is_in_order { members = put_in_order(members) }
  Family(members + back).members
}

// Makes the first of these edits that the board allows.
fn Board.try_prices(edit self, one: Member, prices: [Amount]) -> Bool {
  for price in prices {
    if @begin_edit(one.id, :on_sale(price), one.floor(), no_fees) is not none {
      @end_edit(one.id, :applied, Moment.epoch())
      return true
    }
  }

  false
}

// The same, once the better ones have gone as high as they're allowed to, and the worse ones as
// low.
fn Board.try_hard(edit self, one: Member, members: [Member], prices: [Amount]) -> Bool {
  on_sale = members.filter(other => @slots[other.id].confirmed is :on_sale(_))
  for other in reverse on_sale {
    if one.product.is_below(other.product) { _ = @try_prices(other, prices.reversed()) }
  }

  for other in on_sale {
    if other.product.is_below(one.product) { _ = @try_prices(other, prices) }
  }

  @try_prices(one, prices)
}

test "a listing stays off sale only with a warning, and if its relatives can't make way" (
  staying: List<Sketch>,
  restocked: List<Sketch>,
  is_in_order: Bool,
) {
  style = each(Style.all)
  members = repriced(with_returning(staying, restocked, is_in_order, style), style.pricing())
  stuck = plan_for(members, pricing: style.pricing()).stuck
  prices = telling_prices(members, style)
  for one in members {
    expect stuck.has((one.id, :restocked)) == is_returning(one)
    if not is_returning(one) { continue }
    var board = board_of(members)
    expect not board.try_hard(one, members, prices)
  }
}

// The listings that are still wrong, or off sale, once every one that can ever be edited has been.
fn beyond_help(take members: List<Member>, style: Style) -> List<Text> {
  prices = telling_prices(members, style).filter(price => price < style.price_of(12) + 10)
  var board = board_of(members), waiting = copy members
  loop {
    before = waiting.size
    waiting = waiting.filter(one => not board.try_hard(one, members, prices))
    if waiting.size == before { break }
  }

  for edit one in members {
    if board.slots[one.id].confirmed is :on_sale(price) { one = at_price(one, price) }
  }

  left_wrong(members)
}

fn left_wrong(members: [Member]) -> List<Text> {
  on_sale = members.filter(one => not is_returning(one))
  members
    .filter(one => is_returning(one) or one.sells_at_a_loss() or one.is_out_of_order(on_sale))
    .map(one => one.id)
}

// A large family, in which few listings can't be edited, has the longest ways to mend it.
type Odds = Int where 0 <= it < 6
data Place { price: Step, floor: Step, offer: Step?, odds: Odds }

test "whatever a series of safe edits could put right is put right, with no warning" (
  places: [Place; 12],
) {
  var staying = List<Sketch>(), restocked = List<Sketch>()
  for slot, place in places {
    Place { price, floor, offer, odds } = place
    sketch = Sketch { slot, price, floor, offer, is_sold_out: odds == 1 }
    match odds {
      0 => {}
      2 => restocked.push(sketch)
      3 => staying.push(Sketch { ..sketch, floor: none })
      else => staying.push(sketch)
    }
  }

  style = each(Style.all)
  opening = with_returning(staying, restocked, is_in_order: false, style: style)
  hopeless = beyond_help(opening, style)
  for (id, _) in plan_for(opening, pricing: style.pricing()).stuck { expect hopeless.has(id) }
  expect left_wrong(repriced(opening, style.pricing())) == hopeless
}

test "listings that can't come back make no difference to the others" (
  staying: List<Sketch>,
  restocked: List<Sketch>,
) {
  style = each(Style.all)
  opening = with_returning(staying, restocked, is_in_order: true, style: style)
  members = repriced(opening, style.pricing())
  stranded = members.filter(one => is_returning(one))
  expect repriced(opening.filter(one => not stranded.has(one)), style.pricing())
    == members.filter(one => not is_returning(one))
}

test "listings come back at the targets that they'd have had on sale" (
  staying: List<Sketch>,
  restocked: List<Sketch>,
  old_price: Amount,
) {
  can_move = staying.filter(sketch => sketch.floor is not none and not sketch.is_sold_out)
  style = each(Style.all)
  opening = with_returning(can_move, restocked, is_in_order: false, style: style)
  on_sale = opening.map(one => at_price(one, old_price))
  expect repriced(opening, Pricing { ..style.pricing(), min_stake: 0 })
      .map(one => Zloty(price_of(one)))
    == targets_for(Family(on_sale), style.pricing()).map(target => target.price)
}

test "what a paused seller asks has no bearing on the plan" (sketches: List<Sketch>, cut_to: Step) {
  style = each(Style.all)
  var before = family_of(sketches, style).members, after = copy before
  for at in 0..before.size by 2 {
    before[at].offers.push(Standing { seller: "bot", price: 5000, is_paused: true })
    after[at].offers.push(Standing {
      seller: "bot",
      price: Amount(490 + 25 * cut_to),
      is_paused: true,
    })
  }

  expect plan_for(before, pricing: style.pricing()) == plan_for(after, pricing: style.pricing())
}

test "each move's reason is true of its price" (sketches: List<Sketch>) {
  style = each(Style.all)
  pricing = style.pricing()
  members = family_of(sketches, style).members
  by_id = Map.of(members, one => (one.id, one))
  for move in plan_for(members, pricing: pricing).groups.flat_map(group => group.moves) {
    moved = by_id[move.listing]
    expect match move.reason {
      :undercut(seller, price) => moved.offers.has(Standing { seller, price })
        and move.price() == pricing.round_down(price - 1)
      :list_price => move.price() == pricing.round_down(moved.list_price)
      :floor => move.price() == moved.floor().map(floor => pricing.round_up(floor))
      :stay_above(worse) => by_id[worse].product.is_below(moved.product)
      :stay_below(better) => moved.product.is_below(by_id[better].product)
      :contest_paused(_) | :sold_out => false
      // It's on its way back from making room.
      :unchanged => move.price() == pricing.round_up(price_of(moved))
    }
  }
}
