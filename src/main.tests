// Runs the real main, and the real Python, on a simulated machine. The tests of what each command
// prints are in commands/.
import server/scenarios { CommandResult, run_command, start_command, write_file }

const example_ingredients: Str = embed "../examples/ingredients.csv"
const example_offers: Str = embed "../examples/offers.csv"
const example_needs: Str = embed "../examples/needs.csv"
const example_stock: Str = embed "../examples/stock.csv"

// Each sheet is saved in a file with its field's name.
pub data Sheets {
  ingredients: Text = example_ingredients,
  offers: Text = example_offers,
  needs: Text = example_needs,
  stock: Text = example_stock,
}

pub fn with_sheets(sheets: Sheets, scene: fn()) {
  scenarios.run(main, autostart: false, () => {
    write_file("ingredients", sheets.ingredients)
    write_file("offers", sheets.offers)
    write_file("needs", sheets.needs)
    write_file("stock", sheets.stock)
    scene()
  })
}

pub fn run_packs(command: Str, sheets: Sheets = Sheets {}) -> CommandResult {
  var ran = CommandResult {}
  with_sheets(sheets, () => { ran = run_command(command) })
  ran
}

fn with_tool(scene: fn()) { with_sheets(Sheets {}, scene) }

test "a yield that may be a fraction stops the command" with scenarios {
  with_tool(() => {
    write_file("ingredients", "ingredient,unit,yield_percent\nbrisket,kg,0.8\n")
    write_file("offers", "ingredient,supplier,pack,price\nbrisket,Harbor,4x5kg,212.00\n")
    write_file("needs", "ingredient,need\nbrisket,16kg\n")
    ran = run_command("order ingredients offers needs")
    expect ran.exit_code == 2 and ran.stdout == ""
    expect ran.stderr.starts_with("packs: ingredients: line 2: yield_percent: \"0.8\" isn't")
    expect ran.stderr.contains("write 80 for 80%")
  })
}

test "small yields that are clear, and quoted notes, are read as written" with scenarios {
  sheet = """
    ingredient,supplier,pack,price,notes
    lemon zest,Harbor,10kg,27.20,"call first, back door, 6 am, ring, wait"
    lime zest,Harbor,10kg,31.00,"the 12"" crate"
    """
  stdout = """
    ingredient  need   supplier  pack  cases  usable    cost
    lemon zest  250 g  Harbor    10kg      3  300 g    81.60
    lime zest   300 g  Harbor    10kg      2  300 g    62.00
    total                                             143.60

    """
  with_tool(() => {
    write_file("ingredients", "ingredient,unit,yield_percent\nlemon zest,g,1%\nlime zest,g,1.5\n")
    write_file("offers", sheet)
    write_file("needs", "ingredient,need\nlemon zest,250g\nlime zest,300g\n")
    expect run_command("order ingredients offers needs") == CommandResult { stdout }
  })
}

test "a two-line note stops the command" with scenarios {
  sheet = """
    ingredient,supplier,pack,price,notes
    lemon zest,Harbor,10kg,27.20,"call first,
    back door"
    lime zest,Harbor,10kg,31.00,
    """
  with_tool(() => {
    write_file("ingredients", "ingredient,unit,yield_percent\nlemon zest,g,1%\nlime zest,g,1.5\n")
    write_file("offers", sheet)
    write_file("needs", "ingredient,need\nlemon zest,250g\nlime zest,300g\n")
    ran = run_command("order ingredients offers needs")
    expect ran.exit_code == 2 and ran.stdout == ""
    expect ran.stderr.starts_with("packs: offers: line 2: ") and ran.stderr.contains("ditto")
  })
}

test "a supplier and a whole price aren't joined to cells with no heading" with scenarios {
  sheet = """
    ingredient,supplier,,pack,price,
    rice,Valley,10443,25kg,45.00,
    rice,Depot 7,10442,25kg,40.00,2 days
    rice,Mill,10444,1000kg,1,250.00
    """
  stdout = """
    ingredient  rank  supplier  pack  price  usable  usable price
    rice           1  Depot 7   25kg  40.00  25 kg   1.6000/kg
    rice           2  Valley    25kg  45.00  25 kg   1.8000/kg

    """
  stderr = "packs: offers, line 4: price: \"1,250.00\" isn't a price above 0, such as 12.50\n"
  with_tool(() => {
    write_file("ingredients", "ingredient,unit\nrice,kg\n")
    write_file("offers", sheet)
    expect run_command("rank ingredients offers") == CommandResult { exit_code: 1, stdout, stderr }
  })
}

test "an ingredient isn't joined to a cell with no heading" with scenarios {
  stdout = """
    ingredient  need   supplier  pack  cases  usable   cost
    flour 00    30 kg  Harbor    25kg      2  50 kg   64.00
    total                                             64.00

    """
  with_tool(() => {
    write_file("ingredients", "ingredient,unit\nflour 00,kg\n")
    write_file("offers", "ingredient,,supplier,pack,price\nflour 00,10442,Harbor,25kg,32.00\n")
    write_file("needs", "ingredient,,need\nflour 00,10442,30kg\n")
    expect run_command("order ingredients offers needs") == CommandResult { stdout }
  })
}

test "a broken row stops the command, and doesn't hide the rows below it" with scenarios {
  (file, sheet) = each(
    ("offers", "ingredient,supplier,pack,price\ncream,A,1,5l,9\ncream,B,1l,5"),
    ("needs", "ingredient,need\ncream,1,5l\ncream,2l"),
  )
  stderr = "packs: {file}: a row has a different number of cells than the header, on line 2\n"
  with_tool(() => {
    write_file(file, sheet)
    expect run_command("order ingredients offers needs") == CommandResult { exit_code: 2, stderr }
  })
}

test "ditto marks stop the command, in any of the sheets" with scenarios {
  (file, line, sheet) = each(
    ("needs", 3, "ingredient,need,notes\nrice,10kg,Friday\nflour,30kg,\"\nsugar,5kg,\"\n"),
    (
      "offers",
      3,
      "ingredient,supplier,pack,price\nrice,Harbor,25kg,40.00\nrice,\",10kg,12.00\nrice,\",5kg,9.00\n",
    ),
    ("ingredients", 2, "ingredient,unit,notes\nrice,kg,\"\nflour,kg,\"\n"),
  )
  with_tool(() => {
    write_file(file, sheet)
    ran = run_command("order ingredients offers needs")
    expect ran.exit_code == 2 and ran.stdout == ""
    expect ran.stderr.starts_with("packs: {file}: line {line}: ") and ran.stderr.contains("ditto")
  })
}

test "a reader that goes away ends the tool with 141" with scenarios {
  with_tool(() => {
    process = start_command("read 5kg")
    process.close_output()
    expect process.wait_for_exit(1m) == 141
  })
}

test "a need that wasn't ordered is reported even if the reader goes away" with scenarios {
  with_tool(() => {
    write_file("needs", "ingredient,need\ncream,2l\ncream,25")
    process = start_command("order ingredients offers needs")
    process.close_output()
    expect process.wait_for_exit(1m) == 141
    expect process.stderr() == "packs: needs, line 3: need: \"25\": there's no unit\n"
  })
}

// Runs `buy` on these sheets.
fn run_buy(
  ingredient_sheet: Str,
  offer_sheet: Str,
  need_sheet: Str,
  stock_sheet: Str? = none,
) -> CommandResult {
  write_file("ingredients", ingredient_sheet)
  write_file("offers", offer_sheet)
  write_file("needs", need_sheet)
  sheet = stock_sheet else return run_command("buy ingredients offers needs")
  write_file("stock", sheet)
  run_command("buy ingredients offers needs --stock stock")
}

test "a sheet of stock with no have column stops the command" with scenarios {
  known = "ingredient,unit\nflour,kg\n"
  offered = "ingredient,supplier,pack,price\nflour,Harbor,25kg,20.00\n"
  needed = "ingredient,need\nflour,30kg\n"
  held = "ingredient,amount\nflour,5kg\n"
  stderr = "packs: stock: there's no have column\n"
  with_tool(() => {
    expect run_buy(known, offered, needed, held) == CommandResult { exit_code: 2, stderr }
  })
}

test "a sheet of stock that's lost or has ditto marks stops the command" with scenarios {
  with_tool(() => {
    expect run_command("buy ingredients offers needs --stock lost")
      == CommandResult { exit_code: 2, stderr: "packs: lost: no such file or folder\n" }

    write_file("stock", "ingredient,have\ncream,1l\nlemons,\"\nbrisket,\"\n")
    ran = run_command("buy ingredients offers needs --stock stock")
    expect ran.exit_code == 2 and ran.stdout == "" and ran.stderr.contains("ditto")
  })
}

test "rank puts prices by weight among prices by the case" with scenarios {
  sheet = """
    ingredient,supplier,pack,price,per
    chicken,Harbor,4x10lb,2.15,lb
    chicken,Valley,40lb,88.00,case
    chicken,Summit,2x5kg,4.60,kg
    chicken,Delta,20lb,41.00,
    chicken,Coast,10lb,24.00,CS
    """
  stdout = """
    ingredient  rank  supplier  pack    price  usable     usable price
    chicken        1  Delta     20lb    41.00  16 lb      2.5625/lb
    chicken        2  Summit    2x5kg   46.00  17.637 lb  2.6082/lb
    chicken        3  Harbor    4x10lb  86.00  32 lb      2.6875/lb
    chicken        4  Valley    40lb    88.00  32 lb      2.7500/lb
    chicken        5  Coast     10lb    24.00  8 lb       3.0000/lb

    """
  with_tool(() => {
    write_file("ingredients", "ingredient,unit,yield_percent\nchicken,lb,80\n")
    write_file("offers", sheet)
    expect run_command("rank ingredients offers") == CommandResult { stdout }
  })
}

test "order budgets for the heaviest case" with scenarios {
  sheet = """
    ingredient,supplier,pack,price,per
    brisket,Harbor,4x12-16lb,4.89,lb
    cheddar,Harbor,4x5lb,3.10,#
    cheddar,Valley,20lb,60.00,
    """
  stdout = """
    ingredient  need   supplier  pack       cases  usable       cost
    brisket     90 lb  Harbor    4x12-16lb      2  96-128 lb  625.92
    cheddar     20 lb  Valley    20lb           1  20 lb       60.00
    total                                                     685.92

    """
  with_tool(() => {
    write_file("ingredients", "ingredient,unit\nbrisket,lb\ncheddar,lb\n")
    write_file("offers", sheet)
    write_file("needs", "ingredient,need\nbrisket,90lb\ncheddar,20lb\n")
    expect run_command("order ingredients offers needs") == CommandResult { stdout }
  })
}

test "a price by weight includes the brine" with scenarios {
  sheet = """
    ingredient,supplier,PER,pack,price
    feta,Harbor,Lbs.,6x400g (dr 240g),4.00
    feta,Valley,Kilo,2kg,15.00
    """
  stdout = """
    ingredient  rank  supplier  pack              price  usable   usable price
    feta           1  Harbor    6x400g (dr 240g)  21.17  1.44 kg  14.7014/kg
    feta           2  Valley    2kg               30.00  2 kg     15.0000/kg

    """
  with_tool(() => {
    write_file("ingredients", "ingredient,unit\nfeta,kg\n")
    write_file("offers", sheet)
    expect run_command("rank ingredients offers") == CommandResult { stdout }
  })
}

test "a case is converted to the unit that it's priced by" with scenarios {
  sheet = """
    ingredient,supplier,pack,price,per
    olive oil,Harbor,4x5l,8.00,kg
    cream,Valley,12/32oz,18.00,gal
    lemons,Valley,1x115ct,2.80,kg
    """
  stdout = """
    ingredient  need    supplier  pack     cases  usable    cost
    olive oil   30 l    Harbor    4x5l         2  40 l    291.20
    cream       3 gal   Valley    12x32oz      1  3 gal    54.00
    lemons      100 ct  Valley    1x115ct      1  115 ct   38.64
    total                                                 383.84

    """
  with_tool(() => {
    write_file(
      "ingredients",
      "ingredient,unit,form,density,piece_weight\nolive oil,l,,0.91,\ncream,l,liquid,,\nlemons,ct,,,120g\n",
    )
    write_file("offers", sheet)
    write_file("needs", "ingredient,need\nolive oil,30l\ncream,3gal\nlemons,100ct\n")
    expect run_command("order ingredients offers needs") == CommandResult { stdout }
  })
}

test "buy rounds up each case's price" with scenarios {
  sheet = """
    ingredient,supplier,pack,price,per
    flour,Harbor,25kg,20.00,
    flour,Valley,1kg,0.55,lb
    """
  stdout = """
    ingredient  need   stock  bought
    flour       30 kg  1 kg   29 kg

    supplier  ingredient  pack  cases  price   cost
    Harbor    flour       25kg      1  20.00  20.00
    Harbor    subtotal                        20.00
    Valley    flour       1kg       4   1.22   4.88
    Valley    subtotal                         4.88
    total                                     24.88

    """
  with_tool(() => {
    write_file("ingredients", "ingredient,unit\nflour,kg\n")
    write_file("offers", sheet)
    write_file("needs", "ingredient,need\nflour,18kg\nflour,12kg\n")
    write_file("stock", "ingredient,have\nflour,1kg\n")
    expect run_command("buy ingredients offers needs --stock stock") == CommandResult { stdout }
  })
}

test "a price by the piece, or by anything unknown, is reported" with scenarios {
  sheet = """
    ingredient,supplier,pack,price,per
    butter,Harbor,10x1kg,8.00,ea
    butter,Summit,10x1kg,0.80,100g
    butter,Delta,10x1kg,70.00,box
    butter,Valley,10x1kg,9.00,kg
    eggs,Valley,15dz,2.10,dz
    """
  stdout = """
    ingredient  need   supplier  pack    cases  usable   cost
    butter      10 kg  Valley    10x1kg      1  10 kg   90.00
    total                                               90.00

    """
  stderr = """
    packs: offers, line 2: per: "ea" isn't case, cs, or a unit of weight or volume, such as lb, kg or gal
    packs: offers, line 3: per: "100g" isn't case, cs, or a unit of weight or volume, such as lb, kg or gal
    packs: offers, line 4: per: "box" isn't case, cs, or a unit of weight or volume, such as lb, kg or gal
    packs: offers, line 6: per: "dz" isn't case, cs, or a unit of weight or volume, such as lb, kg or gal

    """
  with_tool(() => {
    write_file("ingredients", "ingredient,unit,piece_weight\nbutter,kg,\neggs,dz,60g\n")
    write_file("offers", sheet)
    write_file("needs", "ingredient,need\nbutter,10kg\n")
    expect run_command("order ingredients offers needs")
      == CommandResult { exit_code: 1, stdout, stderr }
  })
}

test "an offer that can't be priced is reported if its ingredient is wanted" with scenarios {
  command = each("order", "buy")
  sheet = """
    ingredient,supplier,pack,price,per
    cream,Harbor,4x5l,0.01,kg
    cream,Valley,1l,5.00,
    brisket,Valley,5kg,10.00,kg
    """
  stderr = """
    packs: offers, line 2: per: "4x5l" can't be priced: weight and volume can't be compared without the ingredient's density

    """
  with_tool(() => {
    write_file("offers", sheet)
    write_file("needs", "ingredient,need\ncream,2l")
    for line in ["rank ingredients offers", "{command} ingredients offers needs"] {
      ran = run_command(line)
      expect ran.exit_code == 1 and ran.stderr == stderr
      expect ran.stdout.contains("Valley") and not ran.stdout.contains("Harbor")
    }

    write_file("needs", "ingredient,need\nbrisket,2kg")
    expect run_command("{command} ingredients offers needs").exit_code == 0
  })
}

test "rank knows that a light case costs less if it's billed by weight" with scenarios {
  sheet = """
    ingredient,supplier,pack,price,per
    brisket,Summit,4x12-16lb,312.96,
    brisket,Valley,50lb,5.50,lb
    brisket,Harbor,4x12-16lb,4.89,lb
    """
  stdout = """
    ingredient  rank  supplier  pack        price  usable    usable price
    brisket        1  Harbor    4x12-16lb  312.96  48-64 lb  4.8900/lb
    brisket        2  Valley    50lb       275.00  50 lb     5.5000/lb
    brisket        3  Summit    4x12-16lb  312.96  48-64 lb  4.8900-6.5200/lb

    """
  with_tool(() => {
    write_file("ingredients", "ingredient,unit\nbrisket,lb\n")
    write_file("offers", sheet)
    expect run_command("rank ingredients offers") == CommandResult { stdout }
    expect run_command("rank ingredients offers --by quantity").stdout.contains("3  Harbor")
  })
}

test "a no-break space after the heading per doesn't hide a price by the pound" with scenarios {
  sheet = """
    ingredient,supplier,pack,price,per\u{a0}
    brisket,Harbor,4x12-16lb,4.89,lb
    brisket,Valley,48lb,200.00,
    """
  stdout = """
    ingredient  need   supplier  pack  cases  usable    cost
    brisket     90 lb  Valley    48lb      2  96 lb   400.00
    total                                             400.00

    """
  with_tool(() => {
    write_file("ingredients", "ingredient,unit\nbrisket,lb\n")
    write_file("offers", sheet)
    write_file("needs", "ingredient,need\nbrisket,90lb\n")
    expect run_command("order ingredients offers needs") == CommandResult { stdout }
  })
}

test "unseen characters around a heading are ignored in all four sheets" with scenarios {
  known = "ingredient,\u{2060}unit,yield_percent\u{a0}\nbrisket,kg,80\n"
  offered = """
    ingredient,supplier\u{202f},pack,price,\u{200e} \u{a0}Per\u{200b}
    brisket,Harbor,10kg,11.00,kg
    """
  needed = "ingredient,\u{3000}need\nbrisket,20kg\n"
  held = "\u{a0}ingredient,have\u{feff}\nbrisket,5kg\n"
  stdout = """
    ingredient  need   stock  bought
    brisket     20 kg  4 kg   16 kg

    supplier  ingredient  pack  cases   price    cost
    Harbor    brisket     10kg      2  110.00  220.00
    Harbor    subtotal                         220.00
    total                                      220.00

    """
  with_tool(() => {
    expect run_buy(known, offered, needed, held) == CommandResult { stdout }
  })
}

test "a ditto mark with a word after it doesn't hide the next row" with scenarios {
  stderr = """
    packs: needs: line 2: a cell runs past the end of its line, as it does after a ditto mark ("), so write each cell out, and keep every cell on one line, notes too

    """
  with_tool(() => {
    write_file("ingredients", "ingredient,unit\nflour,kg\nsugar,kg\n")
    write_file(
      "offers",
      "ingredient,supplier,pack,price\nflour,Harbor,10kg,10.00\nsugar,Valley,5kg,8.00\n",
    )
    write_file("needs", "ingredient,need,day,notes\nflour,30kg,\" pm\nsugar,5kg,\",urgent\n")
    expect run_command("order ingredients offers needs") == CommandResult { exit_code: 2, stderr }
  })
}

test "a second sheet of stock is a wrong command line, and doesn't replace the first"
    with scenarios {
  with_tool(() => {
    write_file("ingredients", "ingredient,unit\nbrisket,kg\nrice,kg\n")
    write_file(
      "offers",
      "ingredient,supplier,pack,price\nbrisket,Harbor,10kg,99.00\nrice,Valley,10kg,20.00\n",
    )
    write_file("needs", "ingredient,need\nbrisket,20kg\nrice,10kg\n")
    write_file("fridge", "ingredient,have\nbrisket,30kg\n")
    write_file("pantry", "ingredient,have\nrice,10kg\n")
    ran = run_command("buy ingredients offers needs --stock fridge --stock pantry")
    expect ran.exit_code == 2
      and ran.stdout == ""
      and ran.stderr.contains("--stock was given twice")
  })
}

test "no option can be given twice, even with the same value" with scenarios {
  (command, option, value) = each(
    ("buy ingredients offers needs", "--stock", "stock"),
    ("rank ingredients offers", "--by", "price"),
    ("read 5kg --for cream", "--ingredients", "ingredients"),
    ("read 5kg --ingredients ingredients", "--for", "cream"),
  )
  forms = ["{option} {value}", "{option}={value}"]
  with_tool(() => {
    write_file("stock", "ingredient,have\ncream,1l\n")
    for first in forms {
      expect run_command("{command} {first}").exit_code == 0
      for second in forms {
        ran = run_command("{command} {first} {second}")
        expect ran.exit_code == 2 and ran.stdout == ""
        expect ran.stderr.contains("{option} was given twice")
      }
    }
  })
}
