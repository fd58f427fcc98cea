// The shop file, which has the seller's listings and terms.
import json { Json }
import ./budget { Limit, Period }
import ./money { Amount, Terms }
import ./product { Gigabytes, Grade, Name, Product }
import ./rivals
import ./targets

// The marketplace's name for a listing. It has to be fit for a URL's path.
pub type ListingId = Text where is_listing_id(it), "must be made of letters, digits, - and _"

fn is_listing_id(text: Str) -> Bool {
  not text.is_empty() and text.bytes.all(c => c.is_letter() or c.is_digit() or c is '-' | '_')
}

pub data Listing {
  id: ListingId,
  model: Name,
  storage_gb: Gigabytes,
  grade: Grade,
  list_price: Amount,  // what to ask when no competitor is cheaper
}

pub fn Listing.product(self) -> Product { Product(@model, @storage_gb, @grade) }

pub data Shop {
  seller: Name,  // our own name among the offers
  terms: Terms,
  edit_limit: Limit,
  // The marketplace never acts on a call later than this after we've given up on it.
  settle_seconds: Period = 30s,
  // How long to gather offers before the first edit, unless the feed ends sooner.
  warm_up_seconds: Period = 30s,
  pricing: targets.Rules = targets.Rules {},
  contests: rivals.Rules = rivals.Rules {},
  listings: List<Listing>,
}

pub Shop is Json

pub type Clash = same_id(Text) | same_product(Text, Text)

pub Clash is Shown {
  fn text(self) -> LogLine {
    match self {
      :same_id(id) => "two listings have the id {id}"
      :same_product(first, second) => "{first} and {second} are the same model, storage and grade"
    }
  }
}

pub fn parse(source: [u8]) -> Shop {
  shop = json.decode_strict<Shop>(source)
  var ids = Set<Text>(), by_product = Map<Product, Text>()
  for listing in shop.listings {
    if not ids.add(listing.id) { fail Clash.same_id(listing.id) }
    if by_product.get(listing.product()) is some(first) {
      fail Clash.same_product(first, listing.id)
    }

    by_product[listing.product()] = listing.id
  }

  shop
}
