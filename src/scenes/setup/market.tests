// The fake marketplace, which checks the order and the limit at every edit that reaches it.
import json { Json }
import server/scenarios { FakeResponse, PeerRequest, Peers }
import ../../money { Amount, Zloty }

pub data Priced is Json { id: Text = "", price: Zloty }
data Hidden { id: Text, price: Zloty?, on_sale: Bool }
Hidden is Json { writes_null = true }

pub data Phone { serial: Int, listing: Text, cost: Amount }

// `with_shop` fills in the prices, the order, the limit and the shelf.
pub shared type Market {
  pub prices: Map<Text, Zloty> = Map(),
  pub hidden: Set<Text> = Set(),
  pub order: List<(Text, Text)> = [],  // pairs of a worse listing and a better one
  pub allowed_edits: Int = 0,
  pub period: Duration = 0s,
  pub accepted: List<Text> = [],
  pub arrivals: List<Moment> = [],
  pub reading_delay_ms: Int = 0,  // how old a reading is when it arrives
  pub do_readings_fail: Bool = false,
  pub is_reading_refused: Bool = false,
  pub refusing: Set<Text> = Set(),
  pub ignoring: Set<Text> = Set(),  // ids whose edits are confirmed, and not made
  pub drops_grosze: Bool = false,
  pub unpriced: Set<Text> = Set(),  // ids that readings show with `no_price`
  pub no_price: Text = `,"price":null`,
  pub are_hidden_prices_null: Bool = false,
  pub strays: List<Text> = [],  // entries that aren't the shop's
  // The seller's own books, which the prices are checked against.
  pub shelf: List<Phone> = [],
  pub last_sold: Map<Text, Amount> = Map(),
  pub next_serial: Int = 0,
  pub checked_calls: Int = 0,
  pub wants_nines: Bool = false,
  pub booted_at: Duration = 0s,  // when the seller's machine was last switched on
  // A request's time is by the seller's date, which is this far ahead.
  pub date_error: Duration = 0s,
}

pub Market is Peers {
  fn respond(edit self, request: PeerRequest) -> FakeResponse {
    if request.header("authorization") != "Bearer placeholder" {
      return FakeResponse { status: 401 }
    }

    match request.route {
      ["GET", "listings"] if @is_reading_refused => FakeResponse { status: 401 }
      ["GET", "listings"] if @do_readings_fail => FakeResponse { status: 503 }
      ["GET", "listings"] => {
        priced = @prices.filter_map((id, price) => {
          if @unpriced.has(id) { return none }
          if not @hidden.has(id) { return json.encode(Priced { id, price }) }
          json.encode(Hidden {
            id,
            price: if @are_hidden_prices_null { none } else { price },
            on_sale: false,
          })
        })

        unpriced = @unpriced.keys().map(id => "\{\"id\":\"{id}\"{@no_price}}")
        listings = (@strays + priced + unpriced).join(",")
        FakeResponse { body: "\{\"listings\":[{listings}]}", delay_ms: @reading_delay_ms }
      }
      ["POST", "listings", id, action] if action is "price" | "hide" | "show" => {
        now = request.at - @date_error
        @arrivals.push(now)
        expect @arrivals.count(at => now - at <= @period) <= @allowed_edits
        if @refusing.has(id) { return FakeResponse { status: 422, delay_ms: 200 } }
        if @ignoring.has(id) { return FakeResponse { delay_ms: 200 } }

        if action == "hide" {
          expect request.body == "\{}"
          @hidden.add(id)
          @accepted.push("{id} off sale")
          return FakeResponse { delay_ms: 200 }
        }

        price = json.try_decode<Priced>(request.body)?.price else panic("an edit has a price")
        if action == "show" { @hidden.swap_remove(id) }
        @prices[id] = if @drops_grosze { Zloty.units(price.units / 100 * 100) } else { price }
        @accepted.push("{id} {price}")
        for (worse, better) in @order {
          if @hidden.has(worse) or @hidden.has(better) { continue }
          if id == worse or id == better { expect @prices[worse] <= @prices[better] }
        }

        FakeResponse { delay_ms: 200 }
      }
      else => FakeResponse { status: 404 }
    }
  }
}
