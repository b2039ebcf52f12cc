// What `rank` prints.
import server/scenarios { CommandResult }
import ../main { Sheets, run_packs }

test "rank puts each ingredient's best buy first" with scenarios {
  stdout = """
    ingredient  rank  supplier  pack                 price  usable      usable price
    chickpeas      1  Valley    6x2.5kg (dr 1.5kg)   29.70  9 kg        3.3000/kg
    chickpeas      2  Harbor    4/6x400g (dr 240g)   21.60  5.76 kg     3.7500/kg
    olive oil      1  Valley    1x35lb              122.00  17.446 l    6.9931/l
    olive oil      2  Harbor    4x5l                148.00  20 l        7.4000/l
    cream          1  Harbor    12x32oz              54.00  11.356 l    4.7551/l
    brisket        1  Valley    4x5kg               212.00  16 kg       13.2500/kg
    brisket        2  Harbor    2x4.5-5.5kg          99.00  7.2-8.8 kg  11.2500-13.7500/kg
    lemons         1  Valley    10kg                 27.20  80-100 ct   0.2720-0.3400/ct
    lemons         2  Harbor    1x115                41.40  115 ct      0.3600/ct

    """
  expect run_packs("rank ingredients offers") == CommandResult { stdout }
  expect run_packs("rank ingredients offers --by quantity").stdout
    .contains("olive oil      1  Harbor")
}

test "small amounts and prices can still be compared" with scenarios {
  sheets = Sheets {
    ingredients: "ingredient,unit\nflour,g\nsaffron,kg",
    offers: """
      ingredient,supplier,pack,price
      flour,A,25kg,14
      flour,B,25kg,16
      saffron,A,0.4g,5
      """,
  }

  stdout = """
    ingredient  rank  supplier  pack  price  usable     usable price
    flour          1  A         25kg  14.00  25000 g    0.000560/g
    flour          2  B         25kg  16.00  25000 g    0.000640/g
    saffron        1  A         0.4g   5.00  0.0004 kg  12500.0000/kg

    """
  expect run_packs("rank ingredients offers", sheets) == CommandResult { stdout }
}

test "rank reports each offer that it leaves out" with scenarios {
  sheets = Sheets {
    offers: """
      ingredient,supplier,pack,price
      cream,A,10kg,1
      tofu,B,1kg,1
      cream,C,1l,0
      cream,D,1l\x1b,1
      cream,E,1l,5
      """,
  }

  stderr = """
    packs: offers, line 2: pack: "10kg": weight and volume can't be compared without the ingredient's density
    packs: offers, line 3: ingredient: "tofu" isn't in the sheet of ingredients
    packs: offers, line 4: price: "0" isn't a price above 0, such as 12.50
    packs: offers, line 5: pack: "1l\u{fffd}": there's unexpected text after the amount

    """
  ran = run_packs("rank ingredients offers", sheets)
  expect ran.exit_code == 1 and ran.stderr == stderr
  expect ran.stdout.lines()[1..] == ["cream          1  E         1l     5.00  1 l     5.0000/l"]
}

test "rank by quantity judges a range at its low end, and keeps ties in order" with scenarios {
  sheets = Sheets {
    ingredients: "ingredient,unit,yield_percent\nbrisket,kg,80\n",
    offers: """
      ingredient,supplier,pack,price
      brisket,Harbor,2x4.5-5.5kg,99.00
      brisket,Valley,8x1.25kg,120.00
      brisket,Summit,10kg,100.00

      """,
  }

  stdout = """
    ingredient  rank  supplier  pack          price  usable      usable price
    brisket        1  Valley    8x1.25kg     120.00  8 kg        15.0000/kg
    brisket        2  Summit    10kg         100.00  8 kg        12.5000/kg
    brisket        3  Harbor    2x4.5-5.5kg   99.00  7.2-8.8 kg  11.2500-13.7500/kg

    """
  expect run_packs("rank ingredients offers --by quantity", sheets) == CommandResult { stdout }
}

test "rank settles units by each ingredient's details, or reports the offer" with scenarios {
  sheets = Sheets {
    ingredients: """
      ingredient,unit,form,bare_unit
      honey,lb,solid,
      syrup,l,,
      olives,kg,,g

      """,
    offers: """
      ingredient,supplier,pack,price
      honey,Harbor,12/16oz,54.00
      syrup,Harbor,12/16oz,30.00
      olives,Valley,6x400g (dr 500g),12.00
      olives,Harbor,6x400 (dr 250g),15.00

      """,
  }

  stdout = """
    ingredient  rank  supplier  pack             price  usable  usable price
    honey          1  Harbor    12x16oz          54.00  12 lb   4.5000/lb
    olives         1  Harbor    6x400 (dr 250g)  15.00  1.5 kg  10.0000/kg

    """
  stderr = """
    packs: offers, line 3: pack: "12x16oz": oz may be a weight or a volume, so the ingredient's form is needed
    packs: offers, line 4: pack: "6x400g (dr 500g)": the drained weight is more than the net weight

    """
  expect run_packs("rank ingredients offers", sheets)
    == CommandResult { exit_code: 1, stdout, stderr }
}
