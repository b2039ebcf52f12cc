import ./ingredients { Ingredients }
import ./needs { Needs }

fn listed(offer_rows: Str, need_rows: Str, stock_rows: Str) -> ShoppingList {
  known = Ingredients.parse("ingredient,unit\nbeef,kg\ncream,l")
  ShoppingList.of(
    Demands.of(Needs.parse("ingredient,need\n{need_rows}", known)),
    Stock.parse("ingredient,have\n{stock_rows}", known),
    Catalog.parse("ingredient,supplier,pack,price\n{offer_rows}", known),
  )
}

fn ShoppingList.grams_bought(self) -> List<Text> {
  @items.map(item => item.bought()?.written(end => end.to_fixed(1)) else "none")
}

fn lines(problems: [Problem]) -> List<Int> { problems.map(problem => problem.line) }

test "the most that's needed is set against the least that's in stock" {
  expect listed("beef,A,1-2g,1", "beef,5-9g\nbeef,1g", "beef,3-8g").grams_bought() == ["7.0-14.0"]
}

test "with just enough in stock, nothing is bought and no offer is measured" {
  list = listed("beef,A,1l,1\nbeef,A,1kg,", "beef,1kg\nbeef,2kg", "beef,3x1kg")
  expect list.grams_bought() == ["none"] and list.need_problems.is_empty()
  expect lines(list.offer_problems) == [3]
}

test "if no offer can be used, each row of needs is reported once" {
  list = listed("beef,A,1l,1", "beef,1kg\nbeef,1l\nbeef,2kg", "beef,1kg\nbeef,1l")
  expect list.items.is_empty() and lines(list.need_problems).sorted() == [2, 3, 4]
  expect lines(list.offer_problems) == [2] and lines(list.stock_problems) == [3]
}

test "stock and offers are measured as the needs are, and only if there are some" {
  list = listed("cream,A,1l,1\ncream,A,2g,9", "cream,5g", "cream,1g\ncream,1l\nbeef,1l")
  expect list.grams_bought() == ["4.0"]
  expect lines(list.offer_problems) == [2] and lines(list.stock_problems) == [3]
}
