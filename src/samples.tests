import ./billing { Price }
import ./checked { CheckedPack }
import ./details { Details }
import ./offers { Offer, Quote }

pub fn quote_by_weight(text: Str, price: Price) -> Quote {
  offer = Offer { line: 2, supplier: "Acme", code: CheckedPack.read(text), price, per: :case }
  Quote.of(offer, Details {}, :weight)
}
