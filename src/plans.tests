import ./ingredients { Ingredients }

fn planned(offer_rows: Str, need_rows: Str) -> List<Text> {
  known = Ingredients.parse("ingredient,unit,piece_weight\nlemon,ct,100-125g\ncream,kg,")
  offered = Catalog.parse("ingredient,supplier,pack,price\n{offer_rows}", known)
  plan = Plan.of(Needs.parse("ingredient,need\n{need_rows}", known), offered)
  plan.purchases.map(bought => "{bought.order.cases} from {bought.order.quote.offer.supplier}")
}

test "the most that's needed is set against the least that's in a case" {
  expect planned("lemon,A,9-11kg,1", "lemon,18-28kg") == ["4 from A"]
}

test "offers are measured in the need's dimension, and not in the ingredient's" {
  expect planned("lemon,A,10kg,1", "lemon,10kg\nlemon,80ct\nlemon,81ct")
    == ["1 from A", "1 from A", "2 from A"]
  expect planned("cream,A,1kg,1\ncream,B,1l,9", "cream,2l\ncream,3kg") == ["2 from B", "3 from A"]
}

test "a case of small portions isn't taken for a huge one" {
  portions = each("40x1/5lb", "60/1/6lb", "24x3/8lb")
  expect planned("cream,A,{portions},30\ncream,B,10lb,30", "cream,100lb") == ["10 from B"]
}

test "many needs for one ingredient don't multiply its problems" {
  known = Ingredients.parse("ingredient,unit\ncream,l")
  offered = Catalog.parse("ingredient,supplier,pack,price\n{"cream,A,1kg,5\n".repeat(20)}", known)
  plan = Plan.of(Needs.parse("ingredient,need\n{"cream,5l\n".repeat(20)}", known), offered)
  expect plan.offer_problems.size == 20
}
