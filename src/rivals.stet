// Competitors' standing offers, and which of them are automatic sellers that we've stopped chasing.
import json { Json }
import ./budget { Count, Period }
import ./money { Amount }
import ./offers { Offer }
import ./product { Product }

pub data ContestRules {
  offer_life_seconds: Period = 24h,  // An offer that isn't repeated in this time is forgotten.
  // A seller that undercuts `rounds` of our new prices for a product, each within
  // `reaction_seconds`, and all within `pause_seconds`, isn't followed for `pause_seconds`.
  rounds: Count = 3,
  reaction_seconds: Period = 5m,
  pause_seconds: Period = 1h,
}

pub ContestRules is Json

data Rival {
  price: Amount?,
  seen_at: Moment,
  has_answered: Bool = false,  // whether it has undercut our latest price already
  undercut_at: List<Moment> = [],
  paused_until: Moment? = none,
}

fn Rival.is_paused(self, now: Moment) -> Bool { @paused_until is some(end) and now < end }

data OurPrice { price: Amount, sent_at: Moment }

// Everyone who sells one product.
data Contest { ours: OurPrice? = none, rivals: Map<Text, Rival> = Map() }

pub type Rivals { contests: Map<Product, Contest> }
pub Rivals is Json { is_saved = true }

pub fn Rivals.new() -> Rivals { Rivals { contests: Map() } }

// Whether anything is kept about this seller, for any product.
pub spec fn Rivals.knows(self, seller: Text) -> Bool {
  any _, contest in @contests { contest.rivals.has(seller) }
}

// When this seller's latest pause for this product ends.
pub spec fn Rivals.pause_end(self, product: Product, seller: Text) -> Moment? {
  if @contests.get(product) is some(contest) and contest.rivals.get(seller) is some(rival) {
    rival.paused_until
  } else {
    none
  }
}

// Whether every pause that's still running at this time is as it was before.
pub spec fn Rivals.keeps_pauses_of(self, before: Rivals, now: Moment) -> Bool {
  every phone: Product {
    every seller: Text {
      if before.pause_end(phone, seller) is some(end) and now < end {
        @pause_end(phone, seller) == end
      }
    }
  }
}

// This is called when a price is sent, because a fast rival's answer can beat our confirmation.
pub fn Rivals.note_our_price(edit self, product: Product, price: Amount, now: Moment) {
  claim every phone: Product {
    every seller: Text {
      @pause_end(phone, seller) == (old self).pause_end(phone, seller)
    }
  }

  claim every seller: Text { (old self).knows(seller) or not @knows(seller) }

  edit contest = @contests.get_or_insert(product, Contest {})
  contest.ours = OurPrice { price, sent_at: now }
  for _, edit rival in contest.rivals { rival.has_answered = false }
}

// Whether we would answer this offer with a cut, in a shop that goes `lead` below its competitors.
fn OurPrice.is_undercut_by(self, theirs: Amount?, lead: Amount) -> Bool {
  theirs is some(price) and price - lead < @price
}

// If this offer starts a pause, returns when that ends.
pub fn Rivals.add(
  edit self,
  offer: Offer,
  rules: ContestRules,
  lead: Amount,
  now: Moment,
) -> Moment? {
  // A pause that starts has its full length. No offer or withdrawal does anything else to one.
  claim if result is some(end) { end == now + rules.pause_seconds }
  claim every phone: Product {
    every seller: Text {
      is_paused_now = result is not none and phone == offer.product and seller == offer.seller
      @pause_end(phone, seller)
        == if is_paused_now { result } else { (old self).pause_end(phone, seller) }
    }
  }

  edit contest = @contests.get_or_insert(offer.product, Contest {})
  edit rival = contest.rivals.get_or_insert(offer.seller, Rival { price: none, seen_at: now })
  before = replace(edit rival.price, offer.price)
  rival.seen_at = now

  ours = try contest.ours
  if rival.has_answered or now - ours.sent_at > rules.reaction_seconds { return none }
  if ours.is_undercut_by(before, lead) or not ours.is_undercut_by(offer.price, lead) { return none }
  rival.has_answered = true
  rival.undercut_at.retain(at => now - at <= rules.pause_seconds)
  rival.undercut_at.push(now)
  if rival.undercut_at.size < rules.rounds { return none }

  rival.undercut_at.clear()
  rival.paused_until = now + rules.pause_seconds
  rival.paused_until
}

pub fn Rivals.forget_old(edit self, rules: ContestRules, now: Moment) {
  claim @keeps_pauses_of(old self, now)

  for _, edit contest in @contests {
    contest.rivals.retain((_, rival) => {
      rival.is_paused(now) or now - rival.seen_at < rules.offer_life_seconds
    })
  }
}

pub fn Rivals.forget_seller(edit self, seller: Str) {
  claim not @knows(seller)

  for _, edit contest in @contests { contest.rivals.retain((name, _) => name != seller) }
}

pub data Standing { seller: Text, price: Amount, is_paused: Bool = false }

pub fn Rivals.offers_for(self, product: Product, now: Moment) -> List<Standing> {
  claim every offer in result {
    offer.is_paused == (@pause_end(product, offer.seller) is some(end) and now < end)
  }

  contest = @contests.get(product) else return []
  contest.rivals.filter_map((seller, rival) => {
    Standing { seller, price: try rival.price, is_paused: rival.is_paused(now) }
  })
}
