// Ranks the offers of every ingredient.
import ./catalog { Catalog, is_quoted_or_reported }
import ./ingredients { Ingredient, Ingredients }
import ./offers { Quote, RankBy }
import ./sheets { Problem, Row, is_reported }

pub data Ranked { ingredient: Ingredient, quotes: List<Quote> }

// True if each of the ingredient's offers is here, or is reported because it can't be used.
spec fn Ranked.is_complete(self, offered: Catalog, offer_problems: [Problem]) -> Bool {
  every offer in offered.offers_of(@ingredient) {
    is_quoted_or_reported(offer, @ingredient, @ingredient.unit.dimension, @quotes, offer_problems)
  }
}

// True if the quotes are in order, by amounts that their labels give in the ingredient's dimension.
spec fn Ranked.is_fair(self, by: RankBy) -> Bool {
  opaque
  offers.is_ranked(@quotes, by) and every quote in @quotes {
    quote.is_measured_in(@ingredient.unit.dimension, @ingredient.details)
  }
}

// True if the quotes are of the ingredient's own offers, with as many as can be measured.
spec fn Ranked.adds_nothing(self, offered: Catalog) -> Bool {
  opaque
  choices = offered.offers_of(@ingredient)
  @quotes.size == catalog.measurable(choices, @ingredient, @ingredient.unit.dimension)
    and every quote in @quotes { choices.has(quote.offer) }
}

fn Ranked.of(
  ingredient: Ingredient,
  offered: Catalog,
  by: RankBy,
  edit offer_problems: List<Problem>,
) -> Ranked {
  claim result.ingredient == ingredient
  claim result.is_complete(offered, offer_problems)
  claim result.is_fair(by)
  claim result.adds_nothing(offered)
  claim (old offer_problems).is_prefix_of(offer_problems)

  var quotes = offered.quotes(ingredient, ingredient.unit.dimension, edit offer_problems)
  offers.rank(edit quotes, by)
  Ranked { ingredient, quotes }
}

pub data Rankings { lists: List<Ranked>, offer_problems: List<Problem> }

spec fn Rankings.is_complete(self, known: Ingredients, offered: Catalog) -> Bool {
  @lists.map(list => list.ingredient) == known.all()
    and offered.problems.is_prefix_of(@offer_problems)
    and every list in @lists { list.is_complete(offered, @offer_problems) }
}

pub fn Rankings.of(known: Ingredients, offered: Catalog, by: RankBy) -> Rankings {
  claim result.is_complete(known, offered)
  claim every list in result.lists { list.is_fair(by) and list.adds_nothing(offered) }

  var lists = List<Ranked>(), offer_problems = copy offered.problems
  for ingredient in known.all() {
    lists.push(Ranked.of(ingredient, offered, by, edit offer_problems))
  }

  Rankings { lists, offer_problems }
}

// This joins the claims of Catalog.parse and Rankings.of, so that no row is lost between them.
pub proof fn no_row_drops_out(row: Row, known: Ingredients, offered: Catalog, rankings: Rankings) {
  require offered.has_filed(row, known) or is_reported(row.line, offered.problems)
  require rankings.is_complete(known, offered)

  claim is_reported(row.line, rankings.offer_problems) or any list in rankings.lists {
    known.is_named_in(row, list.ingredient)
      and any quote in list.quotes { quote.offer.is_read_from(row) }
  }
}
