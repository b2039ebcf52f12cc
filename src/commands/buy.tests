// What `buy` prints.
import server/scenarios { CommandResult }
import ../main { Sheets, run_packs }

test "buy adds up needs, takes off stock and mixes two suppliers" with scenarios {
  sheets = Sheets {
    ingredients: "ingredient,unit\nflour,kg\nsalt,kg\n",
    offers: "ingredient,supplier,pack,price\nflour,Harbor,25kg,20.00\nflour,Valley,4x1kg,5.00\n",
    needs: "ingredient,need\nflour,18kg\nsalt,1kg\nFlour,12000g\n",
    stock: "ingredient,have\nflour,3x1kg\nsalt,2kg\n",
  }

  stdout = """
    ingredient  need   stock  bought
    flour       30 kg  3 kg   29 kg
    salt        1 kg   2 kg   -

    supplier  ingredient  pack   cases  price   cost
    Harbor    flour       25kg       1  20.00  20.00
    Harbor    subtotal                         20.00
    Valley    flour       4x1kg      1   5.00   5.00
    Valley    subtotal                          5.00
    total                                      25.00

    """
  expect run_packs("buy ingredients offers needs --stock stock", sheets) == CommandResult { stdout }
}

test "buy keeps ranges, and gathers a supplier's lines in any spelling" with scenarios {
  sheets = Sheets {
    ingredients: "ingredient,unit,yield_percent\nbrisket,kg,80\nchickpeas,kg,\n",
    offers: """
      ingredient,supplier,pack,price
      chickpeas,Valley,6x2.5kg (dr 1.5kg),29.70
      brisket,Harbor,2x4.5-5.5kg,99.00
      brisket,Valley,5kg,53.00
      chickpeas,HARBOR,6x400g (dr 240g),5.40
      """,
    needs: "ingredient,need\nbrisket,10-12kg\nchickpeas,11.5kg\nbrisket,8-9kg\n",
    stock: """
      ingredient,have
      brisket,4.5-5.5kg
      chickpeas,5x400g (dr 240g)
      chickpeas,0kg
      brisket,
      """,
  }

  stdout = """
    ingredient  need      stock       bought
    brisket     18-21 kg  3.6-4.4 kg  18.4-21.6 kg
    chickpeas   11.5 kg   1.2 kg      10.44 kg

    supplier  ingredient  pack                cases  price    cost
    Valley    chickpeas   6x2.5kg (dr 1.5kg)      1  29.70   29.70
    Valley    brisket     5kg                     1  53.00   53.00
    Valley    subtotal                                       82.70
    Harbor    brisket     2x4.5-5.5kg             2  99.00  198.00
    HARBOR    chickpeas   6x400g (dr 240g)        1   5.40    5.40
    Harbor    subtotal                                      203.40
    total                                                   286.10

    """
  expect run_packs("buy ingredients offers needs --stock stock", sheets) == CommandResult { stdout }
}

test "buy converts needs only if their kinds are mixed" with scenarios {
  sheets = Sheets {
    ingredients: """
      ingredient,unit,density,piece_weight
      lemons,ct,,100-125g
      olive oil,l,0.91,
      limes,ct,,50-60g
      """,
    offers: """
      ingredient,supplier,pack,price
      lemons,Harbor,1x40ct,14.00
      olive oil,Valley,5l,37.00
      limes,Harbor,4kg,11.00
      """,
    needs: """
      ingredient,need
      lemons,2dz
      lemons,5kg
      olive oil,9.1kg
      olive oil,5l
      limes,2500g
      limes,1.5kg
      """,
  }

  stdout = """
    ingredient  need      stock  bought
    lemons      64-74 ct  -      80 ct
    olive oil   15 l      -      15 l
    limes       4000 g    -      4000 g

    supplier  ingredient  pack    cases  price    cost
    Harbor    lemons      1x40ct      2  14.00   28.00
    Harbor    limes       4kg         1  11.00   11.00
    Harbor    subtotal                           39.00
    Valley    olive oil   5l          3  37.00  111.00
    Valley    subtotal                          111.00
    total                                       150.00

    """
  expect run_packs("buy ingredients offers needs", sheets) == CommandResult { stdout }
}

test "buy settles ties by the sheet of offers" with scenarios {
  sheets = Sheets {
    ingredients: "ingredient,unit\nrice,kg\nsugar,kg\noats,kg\n",
    offers: """
      ingredient,supplier,pack,price
      rice,A,7kg,7.00
      rice,B,3kg,3.00
      rice,C,5kg,5.00
      rice,D,10kg,10.00
      sugar,B,2kg,2.00
      sugar,A,5kg,5.00
      oats,A,5kg,5.00
      oats,B,3kg,3.00
      """,
    needs: "ingredient,need\nrice,10kg\nsugar,17kg\noats,23kg\n",
  }

  stdout = """
    ingredient  need   stock  bought
    rice        10 kg  -      10 kg
    sugar       17 kg  -      17 kg
    oats        23 kg  -      23 kg

    supplier  ingredient  pack  cases  price   cost
    C         rice        5kg       2   5.00  10.00
    C         subtotal                        10.00
    B         sugar       2kg       6   2.00  12.00
    B         oats        3kg       1   3.00   3.00
    B         subtotal                        15.00
    A         sugar       5kg       1   5.00   5.00
    A         oats        5kg       4   5.00  20.00
    A         subtotal                        25.00
    total                                     50.00

    """
  expect run_packs("buy ingredients offers needs", sheets) == CommandResult { stdout }
}

test "buy takes at most 20 cases of one of two offers, however large the need" with scenarios {
  sheets = Sheets {
    ingredients: "ingredient,unit\nyeast,g\nsalt,kg\n",
    offers: """
      ingredient,supplier,pack,price
      yeast,Harbor,500g,5.00
      yeast,Valley,7g,0.08
      salt,Harbor,25kg,10.00
      salt,Valley,1kg,0.50
      """,
    needs: "ingredient,need\nyeast,11200g\nsalt,25000000003kg\n",
  }

  stdout = """
    ingredient  need            stock  bought
    yeast       11200 g         -      11204 g
    salt        25000000003 kg  -      25000000003 kg

    supplier  ingredient  pack       cases  price            cost
    Harbor    yeast       500g          20   5.00          100.00
    Harbor    salt        25kg  1000000000  10.00  10000000000.00
    Harbor    subtotal                             10000000100.00
    Valley    yeast       7g           172   0.08           13.76
    Valley    salt        1kg            3   0.50            1.50
    Valley    subtotal                                      15.26
    total                                          10000000115.26

    """
  expect run_packs("buy ingredients offers needs", sheets) == CommandResult { stdout }
}

test "buy prints its headings and total even if stock is enough" with scenarios {
  sheets = Sheets {
    ingredients: "ingredient,unit,form\ncream,l,liquid\nhoney,kg,\n",
    offers: "ingredient,supplier,pack,price\ncream,Harbor,5kg,24.00\n",
    needs: "ingredient,need\ncream,2qt\n",
    stock: "ingredient,have,shelf\ncream,2x32oz,walk-in\nhoney,12oz,dry store\n",
  }

  stdout = """
    ingredient  need  stock  bought
    cream       2 qt  2 qt   -

    supplier  ingredient  pack  cases  price  cost
    total                                     0.00

    """
  expect run_packs("buy ingredients offers needs --stock stock", sheets) == CommandResult { stdout }
}

test "buy reports what it can't use, and buys the rest" with scenarios {
  sheets = Sheets {
    ingredients: "ingredient,unit\ncream,l\nbutter,kg\n",
    offers: "ingredient,supplier,pack,price\ncream,Harbor,6x1l,24.00\nbutter,Valley,4x1l,9.00\n",
    needs: "ingredient,need\ncream,8l\ncream,2kg\nbutter,3kg\n",
    stock: "ingredient,have\ncream,5kg\ncream,1l\nbutter,1kg\n",
  }

  stdout = """
    ingredient  need  stock  bought
    cream       8 l   1 l    12 l

    supplier  ingredient  pack  cases  price   cost
    Harbor    cream       6x1l      2  24.00  48.00
    Harbor    subtotal                        48.00
    total                                     48.00

    """
  stderr = """
    packs: offers, line 3: pack: "4x1l": weight and volume can't be compared without the ingredient's density
    packs: needs, line 3: need: can't be added up in l: weight and volume can't be compared without the ingredient's density
    packs: needs, line 4: no offer of butter can be used
    packs: stock, line 2: have: "5kg": weight and volume can't be compared without the ingredient's density

    """
  expect run_packs("buy ingredients offers needs --stock stock", sheets)
    == CommandResult { exit_code: 1, stdout, stderr }
}

test "half a sack of stock is reported, and isn't counted as two" with scenarios {
  sheets = Sheets {
    ingredients: "ingredient,unit\nrice,kg\nflour,kg\n",
    offers: "ingredient,supplier,pack,price\nrice,Harbor,1/2x25kg,70.00\nflour,Valley,25kg,20.00\n",
    needs: "ingredient,need\nrice,40kg\nflour,60kg\n",
    stock: """
      ingredient,have
      rice,1/2 x 25kg
      rice,5kg
      rice,2x3/4x10kg
      flour,1x2x25kg
      flour,4/6x400g
      flour,1/10kg
      """,
  }

  stdout = """
    ingredient  need   stock    bought
    rice        40 kg  5 kg     50 kg
    flour       60 kg  69.6 kg  -

    supplier  ingredient  pack      cases  price   cost
    Harbor    rice        1/2x25kg      1  70.00  70.00
    Harbor    subtotal                            70.00
    total                                         70.00

    """
  stderr = """
    packs: stock, line 2: have: "1/2 x 25kg": it may have a fraction, so write the amount, or use an x for nesting
    packs: stock, line 4: have: "2x3/4x10kg": it may have a fraction, so write the amount, or use an x for nesting

    """
  expect run_packs("buy ingredients offers needs --stock stock", sheets)
    == CommandResult { exit_code: 1, stdout, stderr }
}

test "stock may be a bare number, a zero or nesting, but not a listed fraction" with scenarios {
  sheets = Sheets {
    ingredients: "ingredient,unit,bare_unit\nflour,kg,kg\nrice,kg,\n",
    offers: "ingredient,supplier,pack,price\nflour,Harbor,10kg,10.00\n",
    needs: "ingredient,need\nflour,30kg\n",
    stock: """
      ingredient,have
      flour,3
      flour,2/4x1kg
      rice,01 / 02 x 25kg
      flour,0 lb

      """,
  }

  stdout = """
    ingredient  need   stock  bought
    flour       30 kg  11 kg  20 kg

    supplier  ingredient  pack  cases  price   cost
    Harbor    flour       10kg      2  10.00  20.00
    Harbor    subtotal                        20.00
    total                                     20.00

    """
  stderr = """
    packs: stock, line 4: have: "01 / 02 x 25kg": it may have a fraction, so write the amount, or use an x for nesting

    """
  expect run_packs("buy ingredients offers needs --stock stock", sheets)
    == CommandResult { exit_code: 1, stdout, stderr }
}
