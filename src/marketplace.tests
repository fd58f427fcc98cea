import ./board { Board }
import ./product { Product }
import ./samples { no_fees }

fn test_market() -> Marketplace {
  Marketplace { api: web.Client { site: web.site("https://market.example") } }
}

fn permit_for(to: Showing, listing: Str = "p8", from: Showing = :on_sale(900)) -> Edit {
  var board = Board()
  board.observe(listing, Product("Pixel 8", 128, :good), from, Moment.epoch())
  board.begin_edit(listing, to, 1, no_fees) else panic("nothing is in its way")
}

fn only_p8(listed: Listed) -> Reading { Map.of_pairs([("p8", listed)]) }

test "our prices are read" {
  body = `{"listings":[{"id":"p8","price":999.90,"title":"Pixel 8"}]}`
  var http = web.FakeHttp { replies: [web.reply(200, body)] }
  with Http = edit http {
    expect test_market().prices()["p8"] == :shown(:on_sale(999.9))
  }
}

test "a listing isn't taken for missing or unpriced because of its other fields" {
  extra = each(`"\ud83d"`, "1e999", `{"a":1,"a":2}`, "[".repeat(2000) + "]".repeat(2000))
  price = each("1000", "1000.000", "1e3")
  body = "\{\"listings\":[\{\"title\":{extra}, \"id\":\"p8\", \"price\":{price}}]}"
  var http = web.FakeHttp { replies: [web.reply(200, body)] }
  with Http = edit http {
    expect test_market().prices() == only_p8(:shown(:on_sale(1000)))
  }
}

fn reading_with(fields: Str) -> Reading {
  var http = web.FakeHttp {
    replies: [web.reply(200, "\{\"listings\":[\{\"id\":\"p8\"{fields}}]}")],
  }

  with Http = edit http { test_market().prices() }
}

test "the price of a listing that's off sale is ignored" {
  price = each(`,"price":900`, `,"price":null`, `,"price":1,"price":2`, "")
  expect reading_with(price + `,"on_sale":false`) == only_p8(:shown(:off_sale))
}

test "an on_sale that's neither true nor false counts as an unusable price" {
  expect reading_with(`,"price":900,"on_sale":true`) == reading_with(`,"price":900`)
  value = each("null", "0", `"false"`, "[]", `false,"on_sale":true`)
  expect reading_with(`,"price":900,"on_sale":` + value) == only_p8(:unpriced)
}

type Choice = Int where 0 <= it <= 2
data Entry { id: Choice, price: Choice?, is_on_sale: Bool }

test "a listing's price is usable just when all its entries that are on sale agree on one" (
  entries: List<Entry>,
) {
  reading = reading_of(entries.map(entry => {
    price = if entry.price is some(number) { "{number}" } else { "null" }
    text = "\{\"id\":\"{entry.id}\",\"price\":{price},\"on_sale\":{entry.is_on_sale}}"
    json.try_decode<json.RawJson>(text) else panic("it's JSON")
  }))

  for id, all_own in entries.group_by(entry => entry.id) {
    own = all_own.filter(entry => entry.is_on_sale)
    expect reading["{id}"]
      == if own.is_empty() {
        :shown(:off_sale)
      } else if own[0].price is some(number) and own.all(entry => entry.price == number) {
        :shown(:on_sale(Amount(number)))
      } else {
        :unpriced
      }
  }
}

test "an edit is sent once, and only a plain yes confirms it" {
  cases: List<(u16, Answer)> = [
    (200, :confirmed),
    (204, :confirmed),
    (202, :lost),
    (302, :lost),
    (404, :refused),
    (422, :refused),
    (408, :lost),
    (429, :try_later(10s)),
    (500, :lost),
    (503, :lost),
  ]
  for (status, expected) in cases {
    var http = web.FakeHttp { replies: [web.reply(status)] }
    with Http = edit http {
      expect test_market().send_edit(permit_for(:on_sale(849.5))).0 == expected
    }

    expect http.sent.size == 1
  }
}

test "an edit is addressed to its listing's id, exactly as that's spelled" {
  id = each("p8", "P8-128_b", "7")
  call: (Showing, Showing, Str) = each(
    (:on_sale(900), :on_sale(849.5), "price"),
    (:on_sale(900), :off_sale, "hide"),
    (:off_sale, :on_sale(849.5), "show"),
  )
  (from, to, action) = call
  var http = web.FakeHttp {}
  http.by_url["https://market.example/listings/{id}/{action}"] = web.reply(200)
  with Http = edit http {
    expect test_market().send_edit(permit_for(to, id, from)).0 == :confirmed
  }
}
