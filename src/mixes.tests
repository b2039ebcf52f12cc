import ./billing { Price }
import ./samples { quote_by_weight }

// Returns the cases that are bought of each offer.
fn bought(offered: [(Str, Price)], grams: Int) -> List<Text> {
  var quotes = offered.map(((code, price)) => quote_by_weight(code, price))
  for index in 0..quotes.size { quotes[index].offer.line = index }

  mix = cheapest(quotes, Ratio(grams)) else return []
  var cases: List<Text> = offered.map(_ => "0")
  for order in mix.orders() { cases[order.line()] = order.cases.decimal() }
  cases
}

expect bought([], 1) == []

test "small cases top up large ones, by their low ends" {
  expect bought([("25kg", 20), ("4x1kg", 5)], 27_000) == ["1", "1"]
  expect bought([("25kg", 20), ("1-3kg", 1)], 27_000) == ["1", "2"]
}

test "one of two offers has at most 20 cases" {
  expect bought([("500g", 5), ("7g", 0.08)], 11_200) == ["20", "172"]
  expect bought([("100g", 1), ("1g", 0.02)], 10_020) == ["100", "20"]
  expect bought([("100g", 1), ("1g", 0.02)], 10_021) == ["101", "0"]
}

test "in a tie, one offer beats two, and then the earliest offer has the most cases" {
  expect bought([("7g", 7), ("3g", 3), ("5g", 5), ("10g", 10)], 10) == ["0", "0", "2", "0"]
  expect bought([("2g", 2), ("5g", 5)], 17) == ["6", "1"]
  expect bought([("10g", 10), ("1g", 1.5), ("1g", 1.5)], 11) == ["1", "1", "0"]
}

test "the count of cases can outgrow an Int" {
  expect bought([("0.000003g", 0.03), ("0.000001g", 0.02)], 10.pow(18)) == ["3".repeat(24), "1"]
}

type Small = Int where 1 <= it <= 9
type Grams = Int where 1 <= it <= 60

// Tries every count of cases of every two offers. The cheapest wins, then the one with fewer
// offers, and then the one with more cases of the earliest offer.
fn best_by_trying_all(offered: [(Small, Small)], grams: Int) -> List<Int> {
  var ways = List<List<Int>>()
  for a in 0..offered.size {
    for b in a + 1..offered.size {
      for of_a in 0..=grams.ceil_div(offered[a].0) {
        for of_b in 0..=grams.ceil_div(offered[b].0) {
          if min(of_a, of_b) > 20 or of_a * offered[a].0 + of_b * offered[b].0 < grams { continue }
          ways.push(List.filled_by(offered.size, i => if i == a {
            of_a
          } else if i == b {
            of_b
          } else {
            0
          }))
        }
      }
    }
  }

  ways.min_by(way => {
    cost = List.filled_by(way.size, i => way[i] * offered[i].1).sum()
    (cost, way.count(cases => cases > 0), way.map(cases => -cases))
  }) else panic("one offer can always cover it")
}

test "it finds what trying every way finds" (offered: [(Small, Small); 4], grams: Grams) {
  codes = offered.map(((size, _)) => "{size}g")
  priced = List.filled_by(4, i => (codes[i][..], Price.units(offered[i].1)))
  expect bought(priced, grams) == best_by_trying_all(offered, grams).map(cases => "{cases}")
}
