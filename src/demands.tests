import ./ingredients { Ingredients }

const ingredient_sheet = """
  ingredient,unit,form,density,piece_weight,yield_percent
  lemon,ct,,,100-125g,50
  oil,l,liquid,0.91,,
  cream,l,,,,
  egg,dz,,,,
  """

fn demands_in(rows: Str) -> Demands {
  Demands.of(Needs.parse("ingredient,need\n{rows}", Ingredients.parse(ingredient_sheet)))
}

// Gives each amount in base units, and then the unit that it will be shown in.
fn Demands.shown(self) -> List<Text> {
  @listed.map(demand => {
    amount = demand.amount.written(end => end.to_fixed(1))
    "{demand.ingredient.name} {amount} as {demand.unit.name}"
  })
}

test "rows of one kind add up in the first readable row's unit" {
  expect demands_in("lemon,9\nlemon,500g\nLEMON,1-2kg").shown() == ["lemon 1500.0-2500.0 as g"]
  expect demands_in("oil,32oz\noil,1l").shown() == ["oil 1946.4 as floz"]
}

test "mixed rows add up in the ingredient's unit, with the widest range and no yield" {
  expect demands_in("lemon,2dz\nlemon,5-6kg").shown() == ["lemon 64.0-84.0 as ct"]
  expect demands_in("oil,9.1kg\noil,500ml").shown() == ["oil 10500.0 as l"]
}

test "a row that can't be converted is reported, and doesn't decide its ingredient's place" {
  demands = demands_in("cream,2kg\noil,1l\ncream,500ml\ntofu,1kg")
  expect demands.shown() == ["oil 1000.0 as l", "cream 500.0 as l"]
  expect demands.problems.map(problem => problem.line) == [5, 2]
  expect demands.problems[1].reason.ends_with("without the ingredient's density")
}

test "an ingredient is left out if none of its rows can be converted" {
  demands = demands_in("egg,1kg\negg,1l")
  expect demands.listed.is_empty() and demands.problems.map(problem => problem.line) == [2, 3]
}
