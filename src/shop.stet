// The shop file, which has the seller's listings and terms.
import json { Json }
import unicode
import ./budget { Limit, Period }
import ./money { Amount, Terms }
import ./product { Gigabytes, Grade, Name, Product }
import ./rivals { ContestRules }
import ./targets { Pricing }

// The marketplace's name for a listing. It has to be fit for a URL's path.
pub type ListingId = Text where is_listing_id(it), "must be made of letters, digits, - and _"

fn is_listing_id(text: Str) -> Bool {
  not text.is_empty() and text.bytes.all(c => c.is_letter() or c.is_digit() or c is '-' | '_')
}

pub data Listing {
  id: ListingId,
  model: Name,
  storage_gb: Gigabytes,
  grade: Grade,
  list_price: Amount,          // what to ask when no competitor is cheaper
  follow_stock: Bool? = none,  // overrides the shop's
}

pub Listing is Json { null_is_none = false }

pub fn Listing.product(self) -> Product { Product(@model, @storage_gb, @grade) }

pub data Shop {
  seller: Name,  // our own name among the offers
  terms: Terms,
  edit_limit: Limit,
  // The marketplace never acts on a call later than this after we've given up on it.
  settle_seconds: Period = 30s,
  // How long to gather offers before the first edit, unless the feed ends sooner.
  warm_up_seconds: Period = 30s,
  // Whether listings are taken off sale when they're sold out, and brought back when they aren't.
  follow_stock: Bool = false,
  pricing: Pricing = Pricing {},
  contests: ContestRules = ContestRules {},
  listings: List<Listing>,
}

pub Shop is Json

pub fn Shop.follows_stock(self, listing: Listing) -> Bool {
  listing.follow_stock else @follow_stock
}

pub type Clash = same_id(Text) | same_product(Text, Text) | same_but_for_spaces(Text, Text)

pub Clash is Shown {
  fn text(self) -> LogLine {
    match self {
      :same_id(id) => "two listings have the id {id}"
      :same_product(first, second) => "{first} and {second} are the same model, storage and grade"
      :same_but_for_spaces(first, second) =>
        "the models of {first} and {second} differ only in their spaces"
    }
  }
}

// Unicode doesn't count these as white space, since they have no width.
fn is_zero_width_space(c: Char) -> Bool { c is '\u{180e}' | '\u{200b}' | '\u{2060}' | '\u{feff}' }

fn without_spaces(name: Str) -> Text {
  unicode.split_where(name, c => c.is_space() or is_zero_width_space(c)).join("")
}

pub fn parse(source: [u8]) -> Shop {
  shop = json.decode_strict<Shop>(source)
  var ids = Set<Text>(), by_product = Map<Product, Text>(), by_letters = Map<Text, Listing>()
  for listing in shop.listings {
    if not ids.add(listing.id) { fail Clash.same_id(listing.id) }
    if by_product.get(listing.product()) is some(first) {
      fail Clash.same_product(first, listing.id)
    }

    by_product[listing.product()] = listing.id

    // These would be taken for two models, and not be kept in order.
    model = listing.product().model
    alike = by_letters.get_or_insert(without_spaces(model), listing)
    if alike.product().model != model { fail Clash.same_but_for_spaces(alike.id, listing.id) }
  }

  shop
}
