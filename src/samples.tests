import ./checked { CheckedPack }
import ./contents
import ./details { Details }
import ./offers { Offer, Price, Quote }

pub fn quote_by_weight(text: Str, price: Price) -> Quote {
  code = CheckedPack.read(text)
  usable = contents.usable(code.pack, Details {}, :weight)
  Quote { offer: Offer { line: 2, supplier: "Acme", code, price }, usable }
}
