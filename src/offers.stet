// The lines of the feed of competitors' offers.
import json { Json }
import unicode
import ./money { Amount }
import ./product { Gigabytes, Grade, Name, Product }

// A seller's price for a product, where none means that it has withdrawn its offer.
pub data Offer { seller: Text, product: Product, price: Amount? }

pub fn Offer.new(seller: Str, product: Product, price: Amount?) -> Offer {
  Offer { seller: unicode.name_key(seller), product, price }
}

data Priced { seller: Name, model: Name, storage_gb: Gigabytes, grade: Grade, price: Amount }
data Withdrawn { seller: Name, model: Name, storage_gb: Gigabytes, grade: Grade }
type Line = offer(Priced) | withdrawal(Withdrawn)

Line is Json { tag = :member("type") }

pub fn parse(line: [u8]) -> Offer {
  match json.decode<Line>(line) {
    :offer(Priced { seller, model, storage_gb, grade, price }) =>
      Offer(seller, Product(model, storage_gb, grade), price)
    :withdrawal(Withdrawn { seller, model, storage_gb, grade }) =>
      Offer(seller, Product(model, storage_gb, grade), none)
  }
}

test "an offer has a price, and a withdrawal has none" {
  phone = `"seller":"Łódź GSM","model":"PIXEL 8","storage_gb":128,"grade":"good"`
  offer = Offer { seller: "łódź gsm", product: Product("Pixel 8", 128, :good), price: 999.9 }
  expect parse("\{\"type\":\"offer\",{phone},\"price\":999.90}") == offer
  expect parse("\{\"type\":\"withdrawal\",{phone}}") == Offer { ..offer, price: none }
  expect parse("\{\"type\":\"offer\",{phone}}") fails json.Error { .. }
}
