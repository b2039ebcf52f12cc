// Runs the real main, and the real Python, on a simulated machine. The tests of what each command
// prints are in commands/.
import server/scenarios { CommandResult, run_command, start_command, write_file }

const example_ingredients: Str = embed "../examples/ingredients.csv"
const example_offers: Str = embed "../examples/offers.csv"
const example_needs: Str = embed "../examples/needs.csv"
const example_stock: Str = embed "../examples/stock.csv"

// Each sheet is saved in a file with its field's name.
pub data Sheets {
  ingredients: Text = example_ingredients,
  offers: Text = example_offers,
  needs: Text = example_needs,
  stock: Text = example_stock,
}

pub fn with_sheets(sheets: Sheets, scene: fn()) {
  scenarios.run(main, autostart: false, () => {
    write_file("ingredients", sheets.ingredients)
    write_file("offers", sheets.offers)
    write_file("needs", sheets.needs)
    write_file("stock", sheets.stock)
    scene()
  })
}

pub fn run_packs(command: Str, sheets: Sheets = Sheets {}) -> CommandResult {
  var ran = CommandResult {}
  with_sheets(sheets, () => { ran = run_command(command) })
  ran
}

fn with_tool(scene: fn()) { with_sheets(Sheets {}, scene) }

test "a yield that may be a fraction stops the command" with scenarios {
  with_tool(() => {
    write_file("ingredients", "ingredient,unit,yield_percent\nbrisket,kg,0.8\n")
    write_file("offers", "ingredient,supplier,pack,price\nbrisket,Harbor,4x5kg,212.00\n")
    write_file("needs", "ingredient,need\nbrisket,16kg\n")
    ran = run_command("order ingredients offers needs")
    expect ran.exit_code == 2 and ran.stdout == ""
    expect ran.stderr.starts_with("packs: ingredients: line 2: yield_percent: \"0.8\" isn't")
    expect ran.stderr.contains("write 80 for 80%")
  })
}

test "small yields that are clear, and quoted notes, are read as written" with scenarios {
  sheet = """
    ingredient,supplier,pack,price,notes
    lemon zest,Harbor,10kg,27.20,"call first, back door, 6 am, ring, wait"
    lime zest,Harbor,10kg,31.00,"the 12"" crate"
    """
  stdout = """
    ingredient  need   supplier  pack  cases  usable    cost
    lemon zest  250 g  Harbor    10kg      3  300 g    81.60
    lime zest   300 g  Harbor    10kg      2  300 g    62.00
    total                                             143.60

    """
  with_tool(() => {
    write_file("ingredients", "ingredient,unit,yield_percent\nlemon zest,g,1%\nlime zest,g,1.5\n")
    write_file("offers", sheet)
    write_file("needs", "ingredient,need\nlemon zest,250g\nlime zest,300g\n")
    expect run_command("order ingredients offers needs") == CommandResult { stdout }
  })
}

test "a two-line note stops the command" with scenarios {
  sheet = """
    ingredient,supplier,pack,price,notes
    lemon zest,Harbor,10kg,27.20,"call first,
    back door"
    lime zest,Harbor,10kg,31.00,
    """
  with_tool(() => {
    write_file("ingredients", "ingredient,unit,yield_percent\nlemon zest,g,1%\nlime zest,g,1.5\n")
    write_file("offers", sheet)
    write_file("needs", "ingredient,need\nlemon zest,250g\nlime zest,300g\n")
    ran = run_command("order ingredients offers needs")
    expect ran.exit_code == 2 and ran.stdout == ""
    expect ran.stderr.starts_with("packs: offers: line 2: ") and ran.stderr.contains("ditto")
  })
}

test "a supplier and a whole price aren't joined to cells with no heading" with scenarios {
  sheet = """
    ingredient,supplier,,pack,price,
    rice,Valley,10443,25kg,45.00,
    rice,Depot 7,10442,25kg,40.00,2 days
    rice,Mill,10444,1000kg,1,250.00
    """
  stdout = """
    ingredient  rank  supplier  pack  price  usable  usable price
    rice           1  Depot 7   25kg  40.00  25 kg   1.6000/kg
    rice           2  Valley    25kg  45.00  25 kg   1.8000/kg

    """
  stderr = "packs: offers, line 4: price: \"1,250.00\" isn't a price above 0, such as 12.50\n"
  with_tool(() => {
    write_file("ingredients", "ingredient,unit\nrice,kg\n")
    write_file("offers", sheet)
    expect run_command("rank ingredients offers") == CommandResult { exit_code: 1, stdout, stderr }
  })
}

test "an ingredient isn't joined to a cell with no heading" with scenarios {
  stdout = """
    ingredient  need   supplier  pack  cases  usable   cost
    flour 00    30 kg  Harbor    25kg      2  50 kg   64.00
    total                                             64.00

    """
  with_tool(() => {
    write_file("ingredients", "ingredient,unit\nflour 00,kg\n")
    write_file("offers", "ingredient,,supplier,pack,price\nflour 00,10442,Harbor,25kg,32.00\n")
    write_file("needs", "ingredient,,need\nflour 00,10442,30kg\n")
    expect run_command("order ingredients offers needs") == CommandResult { stdout }
  })
}

test "a broken row stops the command, and doesn't hide the rows below it" with scenarios {
  (file, sheet) = each(
    ("offers", "ingredient,supplier,pack,price\ncream,A,1,5l,9\ncream,B,1l,5"),
    ("needs", "ingredient,need\ncream,1,5l\ncream,2l"),
  )
  stderr = "packs: {file}: a row has a different number of cells than the header, on line 2\n"
  with_tool(() => {
    write_file(file, sheet)
    expect run_command("order ingredients offers needs") == CommandResult { exit_code: 2, stderr }
  })
}

test "ditto marks stop the command, in any of the sheets" with scenarios {
  (file, line, sheet) = each(
    ("needs", 3, "ingredient,need,notes\nrice,10kg,Friday\nflour,30kg,\"\nsugar,5kg,\"\n"),
    (
      "offers",
      3,
      "ingredient,supplier,pack,price\nrice,Harbor,25kg,40.00\nrice,\",10kg,12.00\nrice,\",5kg,9.00\n",
    ),
    ("ingredients", 2, "ingredient,unit,notes\nrice,kg,\"\nflour,kg,\"\n"),
  )
  with_tool(() => {
    write_file(file, sheet)
    ran = run_command("order ingredients offers needs")
    expect ran.exit_code == 2 and ran.stdout == ""
    expect ran.stderr.starts_with("packs: {file}: line {line}: ") and ran.stderr.contains("ditto")
  })
}

test "a reader that goes away ends the tool with 141" with scenarios {
  with_tool(() => {
    process = start_command("read 5kg")
    process.close_output()
    expect process.wait_for_exit(1m) == 141
  })
}

test "a need that wasn't ordered is reported even if the reader goes away" with scenarios {
  with_tool(() => {
    write_file("needs", "ingredient,need\ncream,2l\ncream,25")
    process = start_command("order ingredients offers needs")
    process.close_output()
    expect process.wait_for_exit(1m) == 141
    expect process.stderr() == "packs: needs, line 3: need: \"25\": there's no unit\n"
  })
}

// Runs `buy` on these sheets.
fn run_buy(
  ingredient_sheet: Str,
  offer_sheet: Str,
  need_sheet: Str,
  stock_sheet: Str? = none,
) -> CommandResult {
  write_file("ingredients", ingredient_sheet)
  write_file("offers", offer_sheet)
  write_file("needs", need_sheet)
  sheet = stock_sheet else return run_command("buy ingredients offers needs")
  write_file("stock", sheet)
  run_command("buy ingredients offers needs --stock stock")
}

test "a sheet of stock with no have column stops the command" with scenarios {
  known = "ingredient,unit\nflour,kg\n"
  offered = "ingredient,supplier,pack,price\nflour,Harbor,25kg,20.00\n"
  needed = "ingredient,need\nflour,30kg\n"
  held = "ingredient,amount\nflour,5kg\n"
  stderr = "packs: stock: there's no have column\n"
  with_tool(() => {
    expect run_buy(known, offered, needed, held) == CommandResult { exit_code: 2, stderr }
  })
}

test "a sheet of stock that's lost or has ditto marks stops the command" with scenarios {
  with_tool(() => {
    expect run_command("buy ingredients offers needs --stock lost")
      == CommandResult { exit_code: 2, stderr: "packs: lost: no such file or folder\n" }

    write_file("stock", "ingredient,have\ncream,1l\nlemons,\"\nbrisket,\"\n")
    ran = run_command("buy ingredients offers needs --stock stock")
    expect ran.exit_code == 2 and ran.stdout == "" and ran.stderr.contains("ditto")
  })
}

test "a no-break space after the heading per doesn't hide a price by the pound" with scenarios {
  sheet = """
    ingredient,supplier,pack,price,per\u{a0}
    brisket,Harbor,4x12-16lb,4.89,lb
    brisket,Valley,48lb,200.00,
    """
  stdout = """
    ingredient  need   supplier  pack  cases  usable    cost
    brisket     90 lb  Valley    48lb      2  96 lb   400.00
    total                                             400.00

    """
  with_tool(() => {
    write_file("ingredients", "ingredient,unit\nbrisket,lb\n")
    write_file("offers", sheet)
    write_file("needs", "ingredient,need\nbrisket,90lb\n")
    expect run_command("order ingredients offers needs") == CommandResult { stdout }
  })
}

test "unseen characters around a heading are ignored in all four sheets" with scenarios {
  known = "ingredient,\u{2060}unit,yield_percent\u{a0}\nbrisket,kg,80\n"
  offered = """
    ingredient,supplier\u{202f},pack,price,\u{200e} \u{a0}Per\u{200b}
    brisket,Harbor,10kg,11.00,kg
    """
  needed = "ingredient,\u{3000}need\nbrisket,20kg\n"
  held = "\u{a0}ingredient,have\u{feff}\nbrisket,5kg\n"
  stdout = """
    ingredient  need   stock  bought
    brisket     20 kg  4 kg   16 kg

    supplier  ingredient  pack  cases   price    cost
    Harbor    brisket     10kg      2  110.00  220.00
    Harbor    subtotal                         220.00
    total                                      220.00

    """
  with_tool(() => {
    expect run_buy(known, offered, needed, held) == CommandResult { stdout }
  })
}

test "a ditto mark with a word after it doesn't hide the next row" with scenarios {
  stderr = """
    packs: needs: line 2: a cell runs past the end of its line, as it does after a ditto mark ("), so write each cell out, and keep every cell on one line, notes too

    """
  with_tool(() => {
    write_file("ingredients", "ingredient,unit\nflour,kg\nsugar,kg\n")
    write_file(
      "offers",
      "ingredient,supplier,pack,price\nflour,Harbor,10kg,10.00\nsugar,Valley,5kg,8.00\n",
    )
    write_file("needs", "ingredient,need,day,notes\nflour,30kg,\" pm\nsugar,5kg,\",urgent\n")
    expect run_command("order ingredients offers needs") == CommandResult { exit_code: 2, stderr }
  })
}

test "a second sheet of stock is a wrong command line, and doesn't replace the first"
    with scenarios {
  with_tool(() => {
    write_file("ingredients", "ingredient,unit\nbrisket,kg\nrice,kg\n")
    write_file(
      "offers",
      "ingredient,supplier,pack,price\nbrisket,Harbor,10kg,99.00\nrice,Valley,10kg,20.00\n",
    )
    write_file("needs", "ingredient,need\nbrisket,20kg\nrice,10kg\n")
    write_file("fridge", "ingredient,have\nbrisket,30kg\n")
    write_file("pantry", "ingredient,have\nrice,10kg\n")
    ran = run_command("buy ingredients offers needs --stock fridge --stock pantry")
    expect ran.exit_code == 2
      and ran.stdout == ""
      and ran.stderr.contains("--stock was given twice")
  })
}

test "no option can be given twice, even with the same value" with scenarios {
  (command, option, value) = each(
    ("buy ingredients offers needs", "--stock", "stock"),
    ("rank ingredients offers", "--by", "price"),
    ("read 5kg --for cream", "--ingredients", "ingredients"),
    ("read 5kg --ingredients ingredients", "--for", "cream"),
  )
  forms = ["{option} {value}", "{option}={value}"]
  with_tool(() => {
    write_file("stock", "ingredient,have\ncream,1l\n")
    for first in forms {
      expect run_command("{command} {first}").exit_code == 0
      for second in forms {
        ran = run_command("{command} {first} {second}")
        expect ran.exit_code == 2 and ran.stdout == ""
        expect ran.stderr.contains("{option} was given twice")
      }
    }
  })
}
