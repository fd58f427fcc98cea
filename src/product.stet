// What a listing or an offer is for, and which products have to be priced below which.
import json { Json }
import unicode

// From worst to best.
pub type Grade = fair | good | very_good | like_new
pub Grade is Json

pub type Gigabytes = Int where it > 0
pub type Name = Text where not it.is_blank(), "can't be blank"

pub data Product { model: Text, storage_gb: Gigabytes, grade: Grade }
pub Product is Json

// "iPhone 13" and "iphone 13 " are the same model.
pub fn Product.new(model: Str, storage_gb: Gigabytes, grade: Grade) -> Product {
  Product { model: unicode.name_key(model), storage_gb, grade }
}

// Whether this is another version of the same model, and better in neither grade nor storage. A
// better grade with less storage is neither below nor above.
pub fn Product.is_below(self, other: Product) -> Bool {
  claim if @model == other.model and @storage_gb == other.storage_gb {
    result == (Int(@grade) < Int(other.grade))
  }

  claim if @model == other.model and @grade == other.grade {
    result == (@storage_gb < other.storage_gb)
  }

  claim if @model == other.model and @storage_gb < other.storage_gb {
    result == (Int(@grade) <= Int(other.grade))
  }

  claim if @model != other.model or @storage_gb > other.storage_gb { not result }

  @storage_gb <= other.storage_gb
    and Int(@grade) <= Int(other.grade)
    and @model == other.model
    and self != other
}

test "a product is below the better grades and larger sizes of its model" {
  phone = Product("Pixel 8", 128, :good)
  expect phone.is_below(Product("pixel 8 ", 128, :very_good))
  expect phone.is_below(Product("Pixel 8", 256, :good))
  expect phone.is_below(Product("Pixel 8", 256, :like_new))
  expect not phone.is_below(phone)
  expect not phone.is_below(Product("Pixel 8", 128, :fair))
  expect not phone.is_below(Product("Pixel 8", 64, :like_new))
  expect not phone.is_below(Product("Pixel 8", 256, :fair))
  expect not phone.is_below(Product("Pixel 9", 256, :like_new))
}
