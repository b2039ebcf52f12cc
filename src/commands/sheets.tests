// What the commands make of the way that a sheet is written.
import server/scenarios { CommandResult }
import ../main { Sheets, run_packs }

test "a sheet of stock with no have column stops the command" with scenarios {
  sheets = Sheets {
    ingredients: "ingredient,unit\nflour,kg\n",
    offers: "ingredient,supplier,pack,price\nflour,Harbor,25kg,20.00\n",
    needs: "ingredient,need\nflour,30kg\n",
    stock: "ingredient,amount\nflour,5kg\n",
  }

  stderr = "packs: stock: there's no have column\n"
  expect run_packs("buy ingredients offers needs --stock stock", sheets)
    == CommandResult { exit_code: 2, stderr }
}

test "a no-break space after the heading per doesn't hide a price by the pound" with scenarios {
  sheets = Sheets {
    ingredients: "ingredient,unit\nbrisket,lb\n",
    offers: """
      ingredient,supplier,pack,price,per\u{a0}
      brisket,Harbor,4x12-16lb,4.89,lb
      brisket,Valley,48lb,200.00,
      """,
    needs: "ingredient,need\nbrisket,90lb\n",
  }

  stdout = """
    ingredient  need   supplier  pack  cases  usable    cost
    brisket     90 lb  Valley    48lb      2  96 lb   400.00
    total                                             400.00

    """
  expect run_packs("order ingredients offers needs", sheets) == CommandResult { stdout }
}

test "unseen characters around a heading are ignored in all four sheets" with scenarios {
  sheets = Sheets {
    ingredients: "ingredient,\u{2060}unit,yield_percent\u{a0}\nbrisket,kg,80\n",
    offers: """
      ingredient,supplier\u{202f},pack,price,\u{200e} \u{a0}Per\u{200b}
      brisket,Harbor,10kg,11.00,kg
      """,
    needs: "ingredient,\u{3000}need\nbrisket,20kg\n",
    stock: "\u{a0}ingredient,have\u{feff}\nbrisket,5kg\n",
  }

  stdout = """
    ingredient  need   stock  bought
    brisket     20 kg  4 kg   16 kg

    supplier  ingredient  pack  cases   price    cost
    Harbor    brisket     10kg      2  110.00  220.00
    Harbor    subtotal                         220.00
    total                                      220.00

    """
  expect run_packs("buy ingredients offers needs --stock stock", sheets) == CommandResult { stdout }
}

test "a supplier and a whole price aren't joined to cells with no heading" with scenarios {
  sheets = Sheets {
    ingredients: "ingredient,unit\nrice,kg\n",
    offers: """
      ingredient,supplier,,pack,price,
      rice,Valley,10443,25kg,45.00,
      rice,Depot 7,10442,25kg,40.00,2 days
      rice,Mill,10444,1000kg,1,250.00
      """,
  }

  stdout = """
    ingredient  rank  supplier  pack  price  usable  usable price
    rice           1  Depot 7   25kg  40.00  25 kg   1.6000/kg
    rice           2  Valley    25kg  45.00  25 kg   1.8000/kg

    """
  stderr = "packs: offers, line 4: price: \"1,250.00\" isn't a price above 0, such as 12.50\n"
  expect run_packs("rank ingredients offers", sheets)
    == CommandResult { exit_code: 1, stdout, stderr }
}

test "an ingredient isn't joined to a cell with no heading" with scenarios {
  sheets = Sheets {
    ingredients: "ingredient,unit\nflour 00,kg\n",
    offers: "ingredient,,supplier,pack,price\nflour 00,10442,Harbor,25kg,32.00\n",
    needs: "ingredient,,need\nflour 00,10442,30kg\n",
  }

  stdout = """
    ingredient  need   supplier  pack  cases  usable   cost
    flour 00    30 kg  Harbor    25kg      2  50 kg   64.00
    total                                             64.00

    """
  expect run_packs("order ingredients offers needs", sheets) == CommandResult { stdout }
}

test "small yields that are clear, and quoted notes, are read as written" with scenarios {
  sheets = Sheets {
    ingredients: "ingredient,unit,yield_percent\nlemon zest,g,1%\nlime zest,g,1.5\n",
    offers: """
      ingredient,supplier,pack,price,notes
      lemon zest,Harbor,10kg,27.20,"call first, back door, 6 am, ring, wait"
      lime zest,Harbor,10kg,31.00,"the 12"" crate"
      """,
    needs: "ingredient,need\nlemon zest,250g\nlime zest,300g\n",
  }

  stdout = """
    ingredient  need   supplier  pack  cases  usable    cost
    lemon zest  250 g  Harbor    10kg      3  300 g    81.60
    lime zest   300 g  Harbor    10kg      2  300 g    62.00
    total                                             143.60

    """
  expect run_packs("order ingredients offers needs", sheets) == CommandResult { stdout }
}

test "a yield that may be a fraction stops the command" with scenarios {
  sheets = Sheets {
    ingredients: "ingredient,unit,yield_percent\nbrisket,kg,0.8\n",
    offers: "ingredient,supplier,pack,price\nbrisket,Harbor,4x5kg,212.00\n",
    needs: "ingredient,need\nbrisket,16kg\n",
  }

  ran = run_packs("order ingredients offers needs", sheets)
  expect ran.exit_code == 2 and ran.stdout == ""
  expect ran.stderr.starts_with("packs: ingredients: line 2: yield_percent: \"0.8\" isn't")
  expect ran.stderr.contains("write 80 for 80%")
}

test "a broken row stops the command, and doesn't hide the rows below it" with scenarios {
  (file, sheets) = each(
    ("offers", Sheets { offers: "ingredient,supplier,pack,price\ncream,A,1,5l,9\ncream,B,1l,5" }),
    ("needs", Sheets { needs: "ingredient,need\ncream,1,5l\ncream,2l" }),
  )
  stderr = "packs: {file}: a row has a different number of cells than the header, on line 2\n"
  expect run_packs("order ingredients offers needs", sheets)
    == CommandResult { exit_code: 2, stderr }
}

test "ditto marks stop the command, in any of the sheets" with scenarios {
  needs = "ingredient,need,notes\nrice,10kg,Friday\nflour,30kg,\"\nsugar,5kg,\"\n"
  offers = """
    ingredient,supplier,pack,price
    rice,Harbor,25kg,40.00
    rice,",10kg,12.00
    rice,",5kg,9.00

    """
  ingredients = "ingredient,unit,notes\nrice,kg,\"\nflour,kg,\"\n"
  (file, line, sheets) = each(
    ("needs", 3, Sheets { needs }),
    ("offers", 3, Sheets { offers }),
    ("ingredients", 2, Sheets { ingredients }),
  )
  ran = run_packs("order ingredients offers needs", sheets)
  expect ran.exit_code == 2 and ran.stdout == ""
  expect ran.stderr.starts_with("packs: {file}: line {line}: ") and ran.stderr.contains("ditto")
}

test "a sheet of stock that's lost or has ditto marks stops the command" with scenarios {
  expect run_packs("buy ingredients offers needs --stock lost")
    == CommandResult { exit_code: 2, stderr: "packs: lost: no such file or folder\n" }

  sheets = Sheets { stock: "ingredient,have\ncream,1l\nlemons,\"\nbrisket,\"\n" }
  ran = run_packs("buy ingredients offers needs --stock stock", sheets)
  expect ran.exit_code == 2 and ran.stdout == "" and ran.stderr.contains("ditto")
}

test "a ditto mark with a word after it doesn't hide the next row" with scenarios {
  sheets = Sheets {
    ingredients: "ingredient,unit\nflour,kg\nsugar,kg\n",
    offers: "ingredient,supplier,pack,price\nflour,Harbor,10kg,10.00\nsugar,Valley,5kg,8.00\n",
    needs: "ingredient,need,day,notes\nflour,30kg,\" pm\nsugar,5kg,\",urgent\n",
  }

  stderr = """
    packs: needs: line 2: a cell runs past the end of its line, as it does after a ditto mark ("), so write each cell out, and keep every cell on one line, notes too

    """
  expect run_packs("order ingredients offers needs", sheets)
    == CommandResult { exit_code: 2, stderr }
}

test "a two-line note stops the command" with scenarios {
  sheets = Sheets {
    ingredients: "ingredient,unit,yield_percent\nlemon zest,g,1%\nlime zest,g,1.5\n",
    offers: """
      ingredient,supplier,pack,price,notes
      lemon zest,Harbor,10kg,27.20,"call first,
      back door"
      lime zest,Harbor,10kg,31.00,
      """,
    needs: "ingredient,need\nlemon zest,250g\nlime zest,300g\n",
  }

  ran = run_packs("order ingredients offers needs", sheets)
  expect ran.exit_code == 2 and ran.stdout == ""
  expect ran.stderr.starts_with("packs: offers: line 2: ") and ran.stderr.contains("ditto")
}

test "a detail with no heading stops the command" with scenarios {
  sheets = Sheets {
    ingredients: "ingredient,unit,,\nrice,kg,,\nbrisket,kg,80,\n",
    offers: "ingredient,supplier,pack,price\nbrisket,Harbor,10kg,100.00\n",
  }

  stderr = """
    packs: ingredients: line 3: "80" is in a column that has no heading

    """
  expect run_packs("rank ingredients offers", sheets) == CommandResult { exit_code: 2, stderr }
}

test "a two-line note is reported ahead of a short row above it" with scenarios {
  sheets = Sheets {
    ingredients: "ingredient,unit\nflour,kg\nsugar,kg\n",
    offers: "ingredient,supplier,pack,price\nflour,Harbor,10kg,10.00\n",
    needs: """
      ingredient,need,notes
      flour,30kg
      sugar,5kg,"call,
      first"

      """,
  }

  stderr = """
    packs: needs: line 3: a cell runs past the end of its line, as it does after a ditto mark ("), so write each cell out, and keep every cell on one line, notes too

    """
  expect run_packs("order ingredients offers needs", sheets)
    == CommandResult { exit_code: 2, stderr }
}
