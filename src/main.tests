// Runs the real main, and the real Python, on a simulated machine. These tests are of the command
// line and of lost output, and those of what the commands print are in commands/.
import server/scenarios { CommandResult, run_command, start_command, write_file }

const example_ingredients: Str = embed "../examples/ingredients.csv"
const example_offers: Str = embed "../examples/offers.csv"
const example_needs: Str = embed "../examples/needs.csv"
const example_stock: Str = embed "../examples/stock.csv"

// Each sheet is saved in a file with its field's name.
pub data Sheets {
  ingredients: Text = example_ingredients,
  offers: Text = example_offers,
  needs: Text = example_needs,
  stock: Text = example_stock,
}

fn with_sheets(sheets: Sheets, scene: fn()) {
  scenarios.run(main, autostart: false, () => {
    write_file("ingredients", sheets.ingredients)
    write_file("offers", sheets.offers)
    write_file("needs", sheets.needs)
    write_file("stock", sheets.stock)
    scene()
  })
}

pub fn run_packs(command: Str, sheets: Sheets = Sheets {}) -> CommandResult {
  var ran = CommandResult {}
  with_sheets(sheets, () => { ran = run_command(command) })
  ran
}

test "no option can be given twice, even with the same value" with scenarios {
  (command, option, value) = each(
    ("buy ingredients offers needs", "--stock", "stock"),
    ("rank ingredients offers", "--by", "price"),
    ("read 5kg --for cream", "--ingredients", "ingredients"),
    ("read 5kg --ingredients ingredients", "--for", "cream"),
  )
  forms = ["{option} {value}", "{option}={value}"]
  sheets = Sheets { stock: "ingredient,have\ncream,1l\n" }
  for first in forms {
    expect run_packs("{command} {first}", sheets).exit_code == 0
    for second in forms {
      ran = run_packs("{command} {first} {second}", sheets)
      expect ran.exit_code == 2 and ran.stdout == ""
      expect ran.stderr.contains("{option} was given twice")
    }
  }
}

test "a second sheet of stock is a wrong command line, and doesn't replace the first"
    with scenarios {
  sheets = Sheets {
    ingredients: "ingredient,unit\nbrisket,kg\nrice,kg\n",
    offers: "ingredient,supplier,pack,price\nbrisket,Harbor,10kg,99.00\nrice,Valley,10kg,20.00\n",
    needs: "ingredient,need\nbrisket,20kg\nrice,10kg\n",
    stock: "ingredient,have\nbrisket,30kg\n",
  }

  with_sheets(sheets, () => {
    write_file("pantry", "ingredient,have\nrice,10kg\n")
    ran = run_command("buy ingredients offers needs --stock stock --stock pantry")
    expect ran.exit_code == 2
      and ran.stdout == ""
      and ran.stderr.contains("--stock was given twice")
  })
}

test "a reader that goes away ends the tool with 141" with scenarios {
  with_sheets(Sheets {}, () => {
    process = start_command("read 5kg")
    process.close_output()
    expect process.wait_for_exit(1m) == 141
  })
}

test "a need that wasn't ordered is reported even if the reader goes away" with scenarios {
  with_sheets(Sheets { needs: "ingredient,need\ncream,2l\ncream,25" }, () => {
    process = start_command("order ingredients offers needs")
    process.close_output()
    expect process.wait_for_exit(1m) == 141
    expect process.stderr() == "packs: needs, line 3: need: \"25\": there's no unit\n"
  })
}
