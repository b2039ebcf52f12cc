// What the commands make of prices by weight or volume.
import server/scenarios { CommandResult }
import ../main { Sheets, run_packs }

test "rank puts prices by weight among prices by the case" with scenarios {
  sheets = Sheets {
    ingredients: "ingredient,unit,yield_percent\nchicken,lb,80\n",
    offers: """
      ingredient,supplier,pack,price,per
      chicken,Harbor,4x10lb,2.15,lb
      chicken,Valley,40lb,88.00,case
      chicken,Summit,2x5kg,4.60,kg
      chicken,Delta,20lb,41.00,
      chicken,Coast,10lb,24.00,CS
      """,
  }

  stdout = """
    ingredient  rank  supplier  pack    price  usable     usable price
    chicken        1  Delta     20lb    41.00  16 lb      2.5625/lb
    chicken        2  Summit    2x5kg   46.00  17.637 lb  2.6082/lb
    chicken        3  Harbor    4x10lb  86.00  32 lb      2.6875/lb
    chicken        4  Valley    40lb    88.00  32 lb      2.7500/lb
    chicken        5  Coast     10lb    24.00  8 lb       3.0000/lb

    """
  expect run_packs("rank ingredients offers", sheets) == CommandResult { stdout }
}

test "rank knows that a light case costs less if it's billed by weight" with scenarios {
  sheets = Sheets {
    ingredients: "ingredient,unit\nbrisket,lb\n",
    offers: """
      ingredient,supplier,pack,price,per
      brisket,Summit,4x12-16lb,312.96,
      brisket,Valley,50lb,5.50,lb
      brisket,Harbor,4x12-16lb,4.89,lb
      """,
  }

  stdout = """
    ingredient  rank  supplier  pack        price  usable    usable price
    brisket        1  Harbor    4x12-16lb  312.96  48-64 lb  4.8900/lb
    brisket        2  Valley    50lb       275.00  50 lb     5.5000/lb
    brisket        3  Summit    4x12-16lb  312.96  48-64 lb  4.8900-6.5200/lb

    """
  expect run_packs("rank ingredients offers", sheets) == CommandResult { stdout }
  expect run_packs("rank ingredients offers --by quantity", sheets).stdout.contains("3  Harbor")
}

test "a price by weight includes the brine" with scenarios {
  sheets = Sheets {
    ingredients: "ingredient,unit\nfeta,kg\n",
    offers: """
      ingredient,supplier,PER,pack,price
      feta,Harbor,Lbs.,6x400g (dr 240g),4.00
      feta,Valley,Kilo,2kg,15.00
      """,
  }

  stdout = """
    ingredient  rank  supplier  pack              price  usable   usable price
    feta           1  Harbor    6x400g (dr 240g)  21.17  1.44 kg  14.7014/kg
    feta           2  Valley    2kg               30.00  2 kg     15.0000/kg

    """
  expect run_packs("rank ingredients offers", sheets) == CommandResult { stdout }
}

test "a case is converted to the unit that it's priced by" with scenarios {
  sheets = Sheets {
    ingredients: "ingredient,unit,form,density,piece_weight\nolive oil,l,,0.91,\ncream,l,liquid,,\nlemons,ct,,,120g\n",
    offers: """
      ingredient,supplier,pack,price,per
      olive oil,Harbor,4x5l,8.00,kg
      cream,Valley,12/32oz,18.00,gal
      lemons,Valley,1x115ct,2.80,kg
      """,
    needs: "ingredient,need\nolive oil,30l\ncream,3gal\nlemons,100ct\n",
  }

  stdout = """
    ingredient  need    supplier  pack     cases  usable    cost
    olive oil   30 l    Harbor    4x5l         2  40 l    291.20
    cream       3 gal   Valley    12x32oz      1  3 gal    54.00
    lemons      100 ct  Valley    1x115ct      1  115 ct   38.64
    total                                                 383.84

    """
  expect run_packs("order ingredients offers needs", sheets) == CommandResult { stdout }
}

test "order budgets for the heaviest case" with scenarios {
  sheets = Sheets {
    ingredients: "ingredient,unit\nbrisket,lb\ncheddar,lb\n",
    offers: """
      ingredient,supplier,pack,price,per
      brisket,Harbor,4x12-16lb,4.89,lb
      cheddar,Harbor,4x5lb,3.10,#
      cheddar,Valley,20lb,60.00,
      """,
    needs: "ingredient,need\nbrisket,90lb\ncheddar,20lb\n",
  }

  stdout = """
    ingredient  need   supplier  pack       cases  usable       cost
    brisket     90 lb  Harbor    4x12-16lb      2  96-128 lb  625.92
    cheddar     20 lb  Valley    20lb           1  20 lb       60.00
    total                                                     685.92

    """
  expect run_packs("order ingredients offers needs", sheets) == CommandResult { stdout }
}

test "buy rounds up each case's price" with scenarios {
  sheets = Sheets {
    ingredients: "ingredient,unit\nflour,kg\n",
    offers: """
      ingredient,supplier,pack,price,per
      flour,Harbor,25kg,20.00,
      flour,Valley,1kg,0.55,lb
      """,
    needs: "ingredient,need\nflour,18kg\nflour,12kg\n",
    stock: "ingredient,have\nflour,1kg\n",
  }

  stdout = """
    ingredient  need   stock  bought
    flour       30 kg  1 kg   29 kg

    supplier  ingredient  pack  cases  price   cost
    Harbor    flour       25kg      1  20.00  20.00
    Harbor    subtotal                        20.00
    Valley    flour       1kg       4   1.22   4.88
    Valley    subtotal                         4.88
    total                                     24.88

    """
  expect run_packs("buy ingredients offers needs --stock stock", sheets) == CommandResult { stdout }
}

test "a price by the piece, or by anything unknown, is reported" with scenarios {
  sheets = Sheets {
    ingredients: "ingredient,unit,piece_weight\nbutter,kg,\neggs,dz,60g\n",
    offers: """
      ingredient,supplier,pack,price,per
      butter,Harbor,10x1kg,8.00,ea
      butter,Summit,10x1kg,0.80,100g
      butter,Delta,10x1kg,70.00,box
      butter,Valley,10x1kg,9.00,kg
      eggs,Valley,15dz,2.10,dz
      """,
    needs: "ingredient,need\nbutter,10kg\n",
  }

  stdout = """
    ingredient  need   supplier  pack    cases  usable   cost
    butter      10 kg  Valley    10x1kg      1  10 kg   90.00
    total                                               90.00

    """
  stderr = """
    packs: offers, line 2: per: "ea" isn't case, cs, or a unit of weight or volume, such as lb, kg or gal
    packs: offers, line 3: per: "100g" isn't case, cs, or a unit of weight or volume, such as lb, kg or gal
    packs: offers, line 4: per: "box" isn't case, cs, or a unit of weight or volume, such as lb, kg or gal
    packs: offers, line 6: per: "dz" isn't case, cs, or a unit of weight or volume, such as lb, kg or gal

    """
  expect run_packs("order ingredients offers needs", sheets)
    == CommandResult { exit_code: 1, stdout, stderr }
}

test "an offer that can't be priced is reported if its ingredient is wanted" with scenarios {
  command = each("order", "buy")
  sheets = Sheets {
    offers: """
      ingredient,supplier,pack,price,per
      cream,Harbor,4x5l,0.01,kg
      cream,Valley,1l,5.00,
      brisket,Valley,5kg,10.00,kg
      """,
    needs: "ingredient,need\ncream,2l",
  }

  stderr = """
    packs: offers, line 2: per: "4x5l" can't be priced: weight and volume can't be compared without the ingredient's density

    """
  for line in ["rank ingredients offers", "{command} ingredients offers needs"] {
    ran = run_packs(line, sheets)
    expect ran.exit_code == 1 and ran.stderr == stderr
    expect ran.stdout.contains("Valley") and not ran.stdout.contains("Harbor")
  }

  without_cream = Sheets { ..sheets, needs: "ingredient,need\nbrisket,2kg" }
  expect run_packs("{command} ingredients offers needs", without_cream).exit_code == 0
}

test "a range that's priced by weight has one usable price" with scenarios {
  sheets = Sheets {
    ingredients: "ingredient,unit\npork,lb\n",
    offers: """
      ingredient,supplier,pack,price,per
      pork,Summit,2x8-10lb,56.00,
      pork,Valley,20lb,3.25,lb
      pork,Harbor,2x8-10lb,3.00,lb

      """,
  }

  stdout = """
    ingredient  rank  supplier  pack      price  usable    usable price
    pork           1  Harbor    2x8-10lb  60.00  16-20 lb  3.0000/lb
    pork           2  Valley    20lb      65.00  20 lb     3.2500/lb
    pork           3  Summit    2x8-10lb  56.00  16-20 lb  2.8000-3.5000/lb

    """
  expect run_packs("rank ingredients offers", sheets) == CommandResult { stdout }
}
