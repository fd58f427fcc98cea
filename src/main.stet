// repricer --shop FILE
import cli
import io
import ./shop

// Keeps a used-phone seller's prices competitive, profitable and in order.
data Options {
  shop: cli.File,  // the listings, fees and pricing rules
}

Options is cli.Cli { shop as "--shop FILE" }

fn main() -> u8 {
  options = cli.read<Options>("repricer") catch e { return cli.report(e) }
  settings = shop.parse(io.read(options.shop.path())) catch e {
    return io.report(2, "repricer: can't use the shop file: {e}")
  }

  Console.print("{settings.listings.size} listings")
  0
}
