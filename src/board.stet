// What the marketplace may be showing for each listing, and the only place where an Edit is made.
// The planner proposes prices, and this module decides whether they're safe to send.
import ./money { Amount, Terms, earns_margin }
import ./product { Product }

// What buyers see of a listing.
pub type Showing = on_sale(Amount) | off_sale

pub fn Showing.price(self) -> Amount? {
  if self is :on_sale(price) { price } else { none }
}

pub fn Showing.describe(self) -> Text {
  if self is :on_sale(price) { "{price}" } else { "off sale" }
}

// Permission to send one edit. It takes no cost to go off sale.
pub type Edit {
  pub readonly listing: Text,
  pub readonly from: Showing,
  pub readonly to: Showing,
  pub readonly cost: Amount?,
  pub readonly terms: Terms,
}
  claim if @to is :on_sale(price) { @cost is some(cost) and earns_margin(price, cost, @terms) }

pub type Status =
  | settled(since: Moment)
  | sending(Showing)
  | in_doubt(Showing, until: Moment)  // No answer came, and the edit may still take effect.

pub data Slot { product: Product, confirmed: Showing, status: Status }

// What buyers will see once any open edit has taken effect.
pub fn Slot.expected(self) -> Showing {
  match @status {
    :settled(_) => @confirmed
    :sending(showing) | :in_doubt(showing, _) => showing
  }
}

// Only listings that are on the marketplace have a slot, whether or not they're on sale.
pub type Board {
  pub readonly slots: Map<Text, Slot>,
  // Listings that are on the marketplace at a price that we don't know, whatever their slots say.
  pub readonly unpriced: Map<Text, Product>,
}

pub fn Board.new() -> Board { Board { slots: Map(), unpriced: Map() } }

pub fn Board.knows_prices_of(self, model: Str) -> Bool {
  claim result == every _, product in @unpriced { product.model != model }

  @unpriced.all((_, product) => product.model != model)
}

// Whether a buyer could be seeing this.
pub spec fn may_show(slot: Slot, showing: Showing) -> Bool {
  showing == slot.confirmed
    or (slot.status is :sending(sent) and showing == sent)
    or (slot.status is :in_doubt(lost, _) and showing == lost)
}

// Whether a buyer would find this price in order with every related listing, whichever of the open
// edits have taken effect.
pub spec fn is_in_place(slots: Map<Text, Slot>, product: Product, price: Amount) -> Bool {
  every _, other in slots {
    every shown: Amount {
      if may_show(other, :on_sale(shown)) {
        (not other.product.is_below(product) or shown <= price)
          and (not product.is_below(other.product) or price <= shown)
      }
    }
  }
}

// Whether no buyer could find a worse phone priced above a better one.
pub spec fn is_in_order(slots: Map<Text, Slot>) -> Bool {
  every _, slot in slots {
    every shown: Amount {
      if may_show(slot, :on_sale(shown)) { is_in_place(slots, slot.product, shown) }
    }
  }
}

// Whether an edit could have taken effect after this time, or still could.
pub spec fn may_change_after(slot: Slot, time: Moment) -> Bool {
  slot.status is :sending(_)
    or (slot.status is :in_doubt(_, until) and time <= until)
    or (slot.status is :settled(since) and time <= since)
}

pub spec fn same_apart_from(listing: Str, before: Map<Text, Slot>, now: Map<Text, Slot>) -> Bool {
  every other: Text { other == listing or now.get(other) == before.get(other) }
}

// A listing that's missing or off sale is in nobody's way, so any slot allows for that.
fn Slot.allows_for(self, shown: Showing?) -> Bool {
  shown?.price() is none or shown == @confirmed or shown == @expected()
}

fn Showing.is_over(self, price: Amount) -> Bool { self is :on_sale(own) and own > price }
fn Showing.is_under(self, price: Amount) -> Bool { self is :on_sale(own) and own < price }

fn Slot.leaves_room(self, product: Product, price: Amount) -> Bool {
  if @product.is_below(product) {
    return not (@confirmed.is_over(price) or @expected().is_over(price))
  }

  if product.is_below(@product) {
    return not (@confirmed.is_under(price) or @expected().is_under(price))
  }

  true
}

pub fn Board.has_room_for(self, product: Product, price: Amount) -> Bool {
  @slots.all((_, other) => other.leaves_room(product, price))
}

// Returns none unless the edit is safe to send now.
pub fn Board.begin_edit(
  edit self,
  listing: Str,
  to: Showing,
  cost: Amount?,
  terms: Terms,
) -> Edit? {
  claim (result is not none)
    == ((old @slots).get(listing) is some(slot)
      and slot.status is :settled(_)
      and (old self).knows_prices_of(slot.product.model)
      and if to is :on_sale(price) {
        cost is some(paid)
          and earns_margin(price, paid, terms)
          and is_in_place(old @slots, slot.product, price)
      })

  claim if result is some(granted) {
    granted.listing == listing
      and granted.from == (old @slots)[listing].confirmed
      and granted.to == to
      and granted.cost == cost
      and granted.terms == terms
      and @slots.get(listing) == Slot { ..(old @slots)[listing], status: :sending(to) }
  }

  claim if result is none { identical(self, old self) }
  claim same_apart_from(listing, old @slots, @slots) and identical(@unpriced, old @unpriced)
  claim if is_in_order(old @slots) { is_in_order(@slots) }

  slot = try @slots.get(listing)
  if slot.status is not :settled(_) or not @knows_prices_of(slot.product.model) { return none }
  if to is :on_sale(price) {
    floor = try terms.floor(try cost)
    if price < floor or not @has_room_for(slot.product, price) { return none }
  }

  @slots[listing].status = :sending(to)
  Edit { listing, from: slot.confirmed, to, cost, terms }
}

pub type Outcome = applied | not_applied | unknown(until: Moment)

pub fn Board.end_edit(edit self, listing: Str, outcome: Outcome, now: Moment) {
  require @slots.get(listing) is some(open) and open.status is :sending(_)
  claim if is_in_order(old @slots) { is_in_order(@slots) }
  claim every showing: Showing {
    may_show(@slots[listing], showing) == match outcome {
      :applied => (old @slots)[listing].status == :sending(showing)
      :not_applied => (old @slots)[listing].confirmed == showing
      :unknown(_) => may_show((old @slots)[listing], showing)
    }
  }

  claim @slots[listing].product == (old @slots)[listing].product
  claim same_apart_from(listing, old @slots, @slots) and identical(@unpriced, old @unpriced)

  edit slot = @slots[listing]
  if outcome is :applied { slot.confirmed = slot.expected() }
  slot.status = match outcome {
    :applied | :not_applied => :settled(since: now)
    :unknown(until) => :in_doubt(slot.expected(), until: until)
  }
}

// Takes in what the marketplace said about a listing, where none means that it isn't listed. An
// answer doesn't change a slot if an edit could have taken effect after the question was asked.
pub fn Board.observe(edit self, listing: Str, product: Product, shown: Showing?, asked_at: Moment) {
  // An edit that could still take effect is never forgotten, and a confirmed one is never undone.
  claim if (old @slots).get(listing) is some(before) and may_change_after(before, asked_at) {
    identical(@slots, old @slots)
  } else {
    @slots.get(listing)
      == shown.map(confirmed => Slot { product, confirmed, status: :settled(since: asked_at) })
  }

  // A price is known if the board allows for the one that was shown. If it doesn't, the price is
  // unknown while an edit is in doubt, and otherwise the reading is just out of date.
  claim if shown is some(:on_sale(price)) and not may_show(@slots[listing], :on_sale(price)) {
    @unpriced.get(listing)
      == if @slots[listing].status is :in_doubt(_, _) {
        product
      } else {
        (old @unpriced).get(listing)
      }
  } else {
    not @unpriced.has(listing)
  }

  claim same_apart_from(listing, old @slots, @slots)
  claim every other: Text {
    other == listing or @unpriced.get(other) == (old @unpriced).get(other)
  }

  if @slots.get(listing) is some(slot) {
    is_fresh = match slot.status {
      :settled(last_change) | :in_doubt(_, last_change) => last_change < asked_at
      :sending(_) => false
    }

    if not is_fresh {
      if slot.allows_for(shown) {
        @unpriced.swap_remove(listing)
      } else if slot.status is :in_doubt(_, _) {
        @unpriced[listing] = product  // Someone else has changed it, and our edit still may.
      }

      return
    }
  }

  @unpriced.swap_remove(listing)
  if shown is some(confirmed) {
    @slots[listing] = Slot { product, confirmed, status: :settled(since: asked_at) }
  } else {
    @slots.swap_remove(listing)
  }
}

// Takes in that the marketplace has a listing, but gave no usable price for it. Its slot stays,
// since an open edit may still take effect.
pub fn Board.observe_unpriced(edit self, listing: Str, product: Product) {
  claim identical(@slots, old @slots)
  claim every id: Text {
    @unpriced.get(id) == if id == listing { product } else { (old @unpriced).get(id) }
  }

  @unpriced[listing] = product
}
