// The sheet of offers, sorted out by ingredient. Each offer that's left out gets a Problem.
import ./contents
import ./ingredients { Ingredient, Ingredients }
import ./offers { Offer, Quote }
import ./sheets { Problem, Sheet }
import ./units { Dimension }

pub type Catalog { by_ingredient: Map<Text, List<Offer>>, pub readonly unread: List<Problem> }

pub fn Catalog.parse(text: Str, known: Ingredients) -> Catalog {
  var by_ingredient = Map<Text, List<Offer>>(), unread = List<Problem>()
  for row in Sheet.parse(text, required: ["ingredient", "supplier", "pack", "price"]).rows {
    (ingredient, offer) = (known.named_in(row), Offer.from_row(row)) catch e {
      unread.push(Problem { line: row.line, reason: "{e}" })
      continue
    }

    by_ingredient.get_or_insert(ingredient.name, []).push(offer)
  }

  Catalog { by_ingredient, unread }
}

// Measures each of an ingredient's offers in one dimension, so that they can be compared.
pub fn Catalog.quotes(
  self,
  ingredient: Ingredient,
  wanted: Dimension,
  edit left_out: List<Problem>,
) -> List<Quote> {
  // Every offer is either quoted or reported.
  claim result.size + left_out.size - old left_out.size
    == (@by_ingredient.get(ingredient.name)?.size else 0)

  offered = @by_ingredient.get(ingredient.name) else return []
  var quotes = List<Quote>()
  for offer in offered {
    usable = contents.usable(offer.code.pack, ingredient.details, wanted) catch e {
      left_out.push(Problem { line: offer.line, reason: "pack: \"{offer.code.house_code}\": {e}" })
      continue
    }

    quotes.push(Quote { offer, usable })
  }

  quotes
}
