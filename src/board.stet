// What the marketplace may be showing for each listing, and the only place where an Edit is made.
// The planner proposes prices, and this module decides whether they're safe to send.
import ./money { Amount, Terms, earns_margin }
import ./product { Product }

// Permission to send one price.
pub type Edit {
  pub readonly listing: Text,
  pub readonly price: Amount,
  pub readonly cost: Amount,
  pub readonly terms: Terms,
}
  claim earns_margin(@price, @cost, @terms)

pub type Status =
  | settled(since: Moment)
  | sending(Amount)
  | in_doubt(Amount, until: Moment)  // No answer came, and the edit may still take effect.

// `price` is the last one that the marketplace confirmed.
pub data Slot { product: Product, price: Amount, status: Status }

// The price once any open edit has taken effect.
pub fn Slot.expected(self) -> Amount {
  match @status {
    :settled(_) => @price
    :sending(price) | :in_doubt(price, _) => price
  }
}

// Only listings that are on the marketplace have a slot.
pub type Board {
  pub readonly slots: Map<Text, Slot>,
  // Listings that are on the marketplace at a price that we don't know, whatever their slots say.
  pub readonly unpriced: Map<Text, Product>,
}

pub fn Board.new() -> Board { Board { slots: Map(), unpriced: Map() } }

pub fn Board.knows_prices_of(self, model: Str) -> Bool {
  claim result == every _, product in @unpriced { product.model != model }

  @unpriced.all((_, product) => product.model != model)
}

// Whether a buyer could be seeing this price.
pub spec fn may_show(slot: Slot, price: Amount) -> Bool {
  price == slot.price
    or (slot.status is :sending(sent) and price == sent)
    or (slot.status is :in_doubt(lost, _) and price == lost)
}

// Whether a buyer would find this price in order with every related listing, whichever of the open
// edits have taken effect.
pub spec fn is_in_place(slots: Map<Text, Slot>, product: Product, price: Amount) -> Bool {
  every _, other in slots {
    every shown: Amount {
      if may_show(other, shown) {
        (not other.product.is_below(product) or shown <= price)
          and (not product.is_below(other.product) or price <= shown)
      }
    }
  }
}

// Whether no buyer could find a worse phone priced above a better one.
pub spec fn is_in_order(slots: Map<Text, Slot>) -> Bool {
  every _, slot in slots {
    every shown: Amount {
      if may_show(slot, shown) { is_in_place(slots, slot.product, shown) }
    }
  }
}

// Whether an edit could have taken effect after this time, or still could.
pub spec fn may_change_after(slot: Slot, time: Moment) -> Bool {
  slot.status is :sending(_)
    or (slot.status is :in_doubt(_, until) and time <= until)
    or (slot.status is :settled(since) and time <= since)
}

pub spec fn same_apart_from(listing: Str, before: Map<Text, Slot>, now: Map<Text, Slot>) -> Bool {
  every other: Text { other == listing or now.get(other) == before.get(other) }
}

fn Slot.allows_for(self, price: Amount) -> Bool { price == @price or price == @expected() }

fn Slot.leaves_room(self, product: Product, price: Amount) -> Bool {
  if @product.is_below(product) { return max(@price, @expected()) <= price }
  if product.is_below(@product) { return price <= min(@price, @expected()) }
  true
}

pub fn Board.has_room_for(self, product: Product, price: Amount) -> Bool {
  @slots.all((_, other) => other.leaves_room(product, price))
}

// Returns none unless the price is safe to send now.
pub fn Board.begin_edit(
  edit self,
  listing: Str,
  price: Amount,
  cost: Amount,
  terms: Terms,
) -> Edit? {
  claim (result is not none)
    == ((old @slots).get(listing) is some(slot)
      and slot.status is :settled(_)
      and (old self).knows_prices_of(slot.product.model)
      and earns_margin(price, cost, terms)
      and is_in_place(old @slots, slot.product, price))
  claim if result is some(granted) {
    granted.listing == listing
      and granted.price == price
      and granted.cost == cost
      and granted.terms == terms
      and @slots.get(listing) == Slot { ..(old @slots)[listing], status: :sending(price) }
  }

  claim if result is none { identical(self, old self) }
  claim same_apart_from(listing, old @slots, @slots) and identical(@unpriced, old @unpriced)
  claim if is_in_order(old @slots) { is_in_order(@slots) }

  slot = try @slots.get(listing)
  if slot.status is not :settled(_) or price < try terms.floor(cost) { return none }
  if not @knows_prices_of(slot.product.model) { return none }
  if not @has_room_for(slot.product, price) { return none }

  @slots[listing].status = :sending(price)
  Edit { listing, price, cost, terms }
}

pub type Outcome = applied | not_applied | unknown(until: Moment)

pub fn Board.end_edit(edit self, listing: Str, outcome: Outcome, now: Moment) {
  require @slots.get(listing) is some(open) and open.status is :sending(_)
  claim if is_in_order(old @slots) { is_in_order(@slots) }
  claim every price: Amount {
    may_show(@slots[listing], price) == match outcome {
      :applied => (old @slots)[listing].status == :sending(price)
      :not_applied => (old @slots)[listing].price == price
      :unknown(_) => may_show((old @slots)[listing], price)
    }
  }

  claim @slots[listing].product == (old @slots)[listing].product
  claim same_apart_from(listing, old @slots, @slots) and identical(@unpriced, old @unpriced)

  edit slot = @slots[listing]
  if outcome is :applied { slot.price = slot.expected() }
  slot.status = match outcome {
    :applied | :not_applied => :settled(since: now)
    :unknown(until) => :in_doubt(slot.expected(), until: until)
  }
}

// Takes in what the marketplace said about a listing, where none means that it isn't listed. An
// answer doesn't change a slot if an edit could have taken effect after the question was asked.
pub fn Board.observe(edit self, listing: Str, product: Product, shown: Amount?, asked_at: Moment) {
  // An edit that could still take effect is never forgotten, and a confirmed one is never undone.
  claim if (old @slots).get(listing) is some(before) and may_change_after(before, asked_at) {
    identical(@slots, old @slots)
  } else {
    @slots.get(listing)
      == shown.map(price => Slot { product, price, status: :settled(since: asked_at) })
  }

  // A price is known if the board allows for the one that was shown. If it doesn't, the price is
  // unknown while an edit is in doubt, and otherwise the reading is just out of date.
  claim if shown is some(price) and not may_show(@slots[listing], price) {
    @unpriced.get(listing)
      == if @slots[listing].status is :in_doubt(_, _) {
        product
      } else {
        (old @unpriced).get(listing)
      }
  } else {
    not @unpriced.has(listing)
  }

  claim same_apart_from(listing, old @slots, @slots)
  claim every other: Text {
    other == listing or @unpriced.get(other) == (old @unpriced).get(other)
  }

  if @slots.get(listing) is some(slot) {
    is_fresh = match slot.status {
      :settled(last_change) | :in_doubt(_, last_change) => last_change < asked_at
      :sending(_) => false
    }

    if not is_fresh {
      if slot.allows_for(shown else slot.price) {
        @unpriced.swap_remove(listing)
      } else if slot.status is :in_doubt(_, _) {
        @unpriced[listing] = product  // Someone else has changed it, and our edit still may.
      }

      return
    }
  }

  @unpriced.swap_remove(listing)
  if shown is some(price) {
    @slots[listing] = Slot { product, price, status: :settled(since: asked_at) }
  } else {
    @slots.swap_remove(listing)
  }
}

// Takes in that the marketplace has a listing, but gave no usable price for it. Its slot stays,
// since an open edit may still take effect.
pub fn Board.observe_unpriced(edit self, listing: Str, product: Product) {
  claim identical(@slots, old @slots)
  claim every id: Text {
    @unpriced.get(id) == if id == listing { product } else { (old @unpriced).get(id) }
  }

  @unpriced[listing] = product
}
