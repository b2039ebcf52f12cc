// The sheet of offers, sorted out by ingredient. Each offer that's left out gets a Problem.
import ./filing { Filed, file_rows, is_filed }
import ./ingredients { Ingredient, Ingredients, name_column }
import ./offers { Offer, Quote, is_quoted }
import ./sheets { Column, Problem, Row, Sheet, is_reported }
import ./units { Dimension }

pub type Catalog { by_ingredient: Map<Text, List<Offer>>, pub readonly problems: List<Problem> }

pub spec fn Catalog.offers_of(self, ingredient: Ingredient) -> [Offer] {
  @by_ingredient.get(ingredient.name) else []
}

// True if the row is filed, as it was written, under the ingredient that it names.
pub spec fn Catalog.has_filed(self, row: Row, known: Ingredients) -> Bool {
  is_filed(row, @by_ingredient, known)
}

pub const columns: [Column] = [
  name_column,
  Column { heading: "supplier", content: :name },
  Column { heading: "pack" },
  Column { heading: "price", content: :money },
]

pub fn Catalog.parse(text: Str, known: Ingredients) -> Catalog {
  // Each row is filed or reported. None is made up or counted twice.
  claim if Sheet.parse(text, columns) returns sheet {
    succeeds
      and every row in sheet.rows {
        result.has_filed(row, known) or is_reported(row.line, result.problems)
      }
      and result.by_ingredient.values().sum(filed => filed.size) + result.problems.size
        == sheet.rows.size
  }

  Filed { by_ingredient, problems } =
    take file_rows<Offer>(Sheet.parse(text, required: columns).rows, known)
  Catalog { by_ingredient, problems }
}

// True if any of the ingredient's offers can be used.
pub spec fn Catalog.can_supply(self, ingredient: Ingredient, wanted: Dimension) -> Bool {
  any offer in @offers_of(ingredient) { offer.is_usable(ingredient.details, wanted) }
}

pub spec fn Catalog.unusable_are_reported(
  self,
  ingredient: Ingredient,
  wanted: Dimension,
  offer_problems: [Problem],
) -> Bool {
  every offer in @offers_of(ingredient) {
    offer.is_usable(ingredient.details, wanted) or is_reported(offer.line, offer_problems)
  }
}

// An offer may be left out only if it can't be measured or priced.
pub spec fn is_quoted_or_reported(
  offer: Offer,
  ingredient: Ingredient,
  wanted: Dimension,
  quotes: [Quote],
  offer_problems: [Problem],
) -> Bool {
  if offer.is_usable(ingredient.details, wanted) {
    is_quoted(offer, quotes)
  } else {
    is_reported(offer.line, offer_problems)
  }
}

pub spec fn measurable(offered: [Offer], ingredient: Ingredient, wanted: Dimension) -> Int {
  offered.count(offer => offer.is_usable(ingredient.details, wanted))
}

// Measures and prices each of an ingredient's offers in one dimension, so that they can be
// compared.
pub fn Catalog.quotes(
  self,
  ingredient: Ingredient,
  wanted: Dimension,
  edit offer_problems: List<Problem>,
) -> List<Quote> {
  // Every offer is either quoted or reported.
  claim result.size + offer_problems.size - old offer_problems.size
    == (@by_ingredient.get(ingredient.name)?.size else 0)

  claim result.size == measurable(@offers_of(ingredient), ingredient, wanted)
  claim (old offer_problems).is_prefix_of(offer_problems)
  claim every offer in @offers_of(ingredient) {
    is_quoted_or_reported(offer, ingredient, wanted, result, offer_problems)
  }

  // Every quote is for this ingredient, and in this dimension.
  claim every quote in result {
    @offers_of(ingredient).has(quote.offer) and quote.is_measured_in(wanted, ingredient.details)
  }

  offered = @by_ingredient.get(ingredient.name) else return []
  var quotes = List<Quote>()
  for index, offer in offered {
    // Each offer so far is in one list or the other, and none is quoted twice.
    invariant every done in offered[..index] {
      is_quoted_or_reported(done, ingredient, wanted, quotes, offer_problems)
    }

    invariant quotes.size == measurable(offered[..index], ingredient, wanted)

    quote = Quote.of(offer, ingredient.details, wanted) catch e {
      offer_problems.push(Problem { line: offer.line, reason: "{e}" })
      continue
    }

    quotes.push(quote)
  }

  quotes
}
