// These tests run the real main, and the real Python, on a simulated machine.
import server/scenarios { CommandResult, run_command, start_command, write_file }

const example_ingredients: [u8] = embed "../examples/ingredients.csv"
const example_offers: [u8] = embed "../examples/offers.csv"
const example_needs: [u8] = embed "../examples/needs.csv"

fn with_tool(scene: fn()) {
  scenarios.run(main, autostart: false, () => {
    write_file("ingredients", example_ingredients)
    write_file("offers", example_offers)
    write_file("needs", example_needs)
    scene()
  })
}

test "read shows each code's nesting and totals" with scenarios {
  stdout = """
    4/6x400g (dr 240g)
      nesting  4 packs of 6 items
      net      9600 g
      drained  5760 g
    9.5-11lb
      nesting  1 item
      net      9.5-11 lb

    """
  with_tool(() => {
    expect run_command("read '4x6x400G(dr240g)' '9.5-11#'") == CommandResult { stdout }
  })
}

test "read reports a bad or unclear code, and goes on" with scenarios {
  with_tool(() => {
    expect run_command("read 0x5g 12/32oz 2x5l") == CommandResult {
      exit_code: 1,
      stdout: "2x5l\n  nesting  2 items\n  net      10 l\n",
      stderr: """
        packs: "0x5g": a count or an amount is zero
        packs: "12/32oz": oz may be a weight or a volume, so the ingredient's form is needed

        """,
    }
  })
}

test "read settles units by the ingredient that's named" with scenarios {
  with_tool(() => {
    expect run_command("read 12/32oz --ingredients ingredients --for Cream")
      == CommandResult { stdout: "12x32oz\n  nesting  12 items\n  net      384 floz\n" }
    expect run_command("read 12/32oz --ingredients ingredients --for tofu")
      == CommandResult { exit_code: 2, stderr: "packs: ingredients doesn't list tofu\n" }
    expect run_command("read 12/32oz --ingredients lost --for cream")
      == CommandResult { exit_code: 2, stderr: "packs: lost: no such file or folder\n" }
    expect run_command("read 12/32oz --for cream").exit_code == 2
  })
}

test "rank puts each ingredient's best buy first" with scenarios {
  stdout = """
    ingredient  rank  supplier  pack                 price  usable      usable price
    chickpeas      1  Valley    6x2.5kg (dr 1.5kg)   29.70  9 kg        3.3000/kg
    chickpeas      2  Harbor    4/6x400g (dr 240g)   21.60  5.76 kg     3.7500/kg
    olive oil      1  Valley    1x35lb              122.00  17.446 l    6.9931/l
    olive oil      2  Harbor    4x5l                148.00  20 l        7.4000/l
    cream          1  Harbor    12x32oz              54.00  11.356 l    4.7551/l
    brisket        1  Valley    4x5kg               212.00  16 kg       13.2500/kg
    brisket        2  Harbor    2x4.5-5.5kg          99.00  7.2-8.8 kg  11.2500-13.7500/kg
    lemons         1  Valley    10kg                 27.20  80-100 ct   0.2720-0.3400/ct
    lemons         2  Harbor    1x115                41.40  115 ct      0.3600/ct

    """
  with_tool(() => {
    expect run_command("rank ingredients offers") == CommandResult { stdout }
    expect run_command("rank ingredients offers --by quantity").stdout
      .contains("olive oil      1  Harbor")
  })
}

test "small amounts and prices can still be compared" with scenarios {
  sheet = """
    ingredient,supplier,pack,price
    flour,A,25kg,14
    flour,B,25kg,16
    saffron,A,0.4g,5
    """
  stdout = """
    ingredient  rank  supplier  pack  price  usable     usable price
    flour          1  A         25kg  14.00  25000 g    0.000560/g
    flour          2  B         25kg  16.00  25000 g    0.000640/g
    saffron        1  A         0.4g   5.00  0.0004 kg  12500.0000/kg

    """
  with_tool(() => {
    write_file("ingredients", "ingredient,unit\nflour,g\nsaffron,kg")
    write_file("offers", sheet)
    expect run_command("rank ingredients offers") == CommandResult { stdout }
  })
}

test "rank reports each offer that it leaves out" with scenarios {
  sheet = """
    ingredient,supplier,pack,price
    cream,A,10kg,1
    tofu,B,1kg,1
    cream,C,1l,0
    cream,D,1l\x1b,1
    cream,E,1l,5
    """
  stderr = """
    packs: offers, line 2: pack: "10kg": weight and volume can't be compared without the ingredient's density
    packs: offers, line 3: ingredient: "tofu" isn't in the sheet of ingredients
    packs: offers, line 4: price: "0" isn't a price above 0, such as 12.50
    packs: offers, line 5: pack: "1l\u{fffd}": there's unexpected text after the amount

    """
  with_tool(() => {
    write_file("offers", sheet)
    ran = run_command("rank ingredients offers")
    expect ran.exit_code == 1 and ran.stderr == stderr
    expect ran.stdout.lines()[1..] == ["cream          1  E         1l     5.00  1 l     5.0000/l"]
  })
}

test "order covers each need at the lowest cost" with scenarios {
  stdout = """
    ingredient  need      supplier  pack                cases  usable          cost
    chickpeas   10 kg     Harbor    4/6x400g (dr 240g)      2  11.52 kg       43.20
    olive oil   30 l      Valley    1x35lb                  2  34.892 l      244.00
    brisket     18-21 kg  Harbor    2x4.5-5.5kg             3  21.6-26.4 kg  297.00
    lemons      20 dz     Valley    10kg                    3  20-25 dz       81.60
    total                                                                    665.80

    """
  with_tool(() => {
    expect run_command("order ingredients offers needs") == CommandResult { stdout }
  })
}

test "order reports each need that it can't cover" with scenarios {
  stderr = """
    packs: offers, line 6: pack: "12x32oz": weight and volume can't be compared without the ingredient's density
    packs: needs, line 2: no offer of cream can be used
    packs: needs, line 3: need: "25": there's no unit
    packs: needs, line 4: need: "0kg": a count or an amount is zero
    packs: needs, line 5: ingredient: "tofu" isn't in the sheet of ingredients
    packs: needs, line 7: no offer of cream can be used

    """
  with_tool(() => {
    write_file(
      "needs",
      "ingredient,need\ncream,5kg\nchickpeas,25\nbrisket,0kg\ntofu,1kg\ncream,3gal\ncream,1lb",
    )
    ran = run_command("order ingredients offers needs")
    expect ran.exit_code == 1 and ran.stderr == stderr and ran.stdout.lines().size == 3
    expect ran.stdout.lines()[1] == "cream       3 gal  Harbor    12x32oz      1  3 gal   54.00"
  })
}

test "order reports the offers that it can't read, even if it covers every need" with scenarios {
  stderr = """
    packs: offers, line 2: price: can't be empty
    packs: offers, line 5: price: can't be empty

    """
  with_tool(() => {
    write_file(
      "offers",
      "ingredient,supplier,pack,price\ncream,A,1l,\n\n,,,\ncream,A,1l,\ncream,B,1l,5",
    )
    write_file("needs", "ingredient,need\ncream,2l")
    ran = run_command("order ingredients offers needs")
    expect ran.exit_code == 1 and ran.stderr == stderr
    expect ran.stdout.lines()[1] == "cream       2 l   B         1l        2  2 l     10.00"
  })
}

test "a shrimp grade is reported, and doesn't win the order" with scenarios {
  stdout = """
    ingredient  need   supplier  pack   cases  usable    cost
    shrimp      15 lb  Valley    5x2lb      2  20 lb   160.00
    total                                              160.00

    """
  stderr = """
    packs: offers, line 2: pack: "16/20ct": it looks like a size grade, so give the case's weight, or use an x if it really is nesting

    """
  with_tool(() => {
    write_file("ingredients", "ingredient,unit,piece_weight\nshrimp,lb,25g\n")
    write_file(
      "offers",
      "ingredient,supplier,pack,price\nshrimp,Harbor,16/20ct,45.00\nshrimp,Valley,5x2lb,80.00\n",
    )
    write_file("needs", "ingredient,need\nshrimp,15lb\n")
    expect run_command("order ingredients offers needs")
      == CommandResult { exit_code: 1, stdout, stderr }
  })
}

test "read tells grades from nesting" with scenarios {
  stdout = """
    16x20ct
      nesting  16 items
      net      320 ct
    20x25ct
      nesting  20 items
      net      500 ct
    16x20g
      nesting  16 items
      net      320 g

    """
  with_tool(() => {
    ran = run_command("read 16x20ct 5/21/25ea 20/25ct '31/40 pcs (dr 500g)' 16/20g")
    expect ran.exit_code == 1 and ran.stdout == stdout
    expect ran.stderr.lines().map(line => line.contains("grade")) == [true, true]
  })
}

test "a yield that may be a fraction stops the command" with scenarios {
  with_tool(() => {
    write_file("ingredients", "ingredient,unit,yield_percent\nbrisket,kg,0.8\n")
    write_file("offers", "ingredient,supplier,pack,price\nbrisket,Harbor,4x5kg,212.00\n")
    write_file("needs", "ingredient,need\nbrisket,16kg\n")
    ran = run_command("order ingredients offers needs")
    expect ran.exit_code == 2 and ran.stdout == ""
    expect ran.stderr.starts_with("packs: ingredients: line 2: yield_percent: \"0.8\" isn't")
    expect ran.stderr.contains("write 80 for 80%")
  })
}

test "small yields that are clear, and a two-line note, are read as written" with scenarios {
  sheet = """
    ingredient,supplier,pack,price,notes
    lemon zest,Harbor,10kg,27.20,"call first,
    back door"
    lime zest,Harbor,10kg,31.00,
    """
  stdout = """
    ingredient  need   supplier  pack  cases  usable    cost
    lemon zest  250 g  Harbor    10kg      3  300 g    81.60
    lime zest   300 g  Harbor    10kg      2  300 g    62.00
    total                                             143.60

    """
  with_tool(() => {
    write_file("ingredients", "ingredient,unit,yield_percent\nlemon zest,g,1%\nlime zest,g,1.5\n")
    write_file("offers", sheet)
    write_file("needs", "ingredient,need\nlemon zest,250g\nlime zest,300g\n")
    expect run_command("order ingredients offers needs") == CommandResult { stdout }
  })
}

test "a supplier and a whole price aren't joined to cells with no heading" with scenarios {
  sheet = """
    ingredient,supplier,,pack,price,
    rice,Valley,10443,25kg,45.00,
    rice,Depot 7,10442,25kg,40.00,2 days
    rice,Mill,10444,1000kg,1,250.00
    """
  stdout = """
    ingredient  rank  supplier  pack  price  usable  usable price
    rice           1  Depot 7   25kg  40.00  25 kg   1.6000/kg
    rice           2  Valley    25kg  45.00  25 kg   1.8000/kg

    """
  stderr = "packs: offers, line 4: price: \"1,250.00\" isn't a price above 0, such as 12.50\n"
  with_tool(() => {
    write_file("ingredients", "ingredient,unit\nrice,kg\n")
    write_file("offers", sheet)
    expect run_command("rank ingredients offers") == CommandResult { exit_code: 1, stdout, stderr }
  })
}

test "an ingredient isn't joined to a cell with no heading" with scenarios {
  stdout = """
    ingredient  need   supplier  pack  cases  usable   cost
    flour 00    30 kg  Harbor    25kg      2  50 kg   64.00
    total                                             64.00

    """
  with_tool(() => {
    write_file("ingredients", "ingredient,unit\nflour 00,kg\n")
    write_file("offers", "ingredient,,supplier,pack,price\nflour 00,10442,Harbor,25kg,32.00\n")
    write_file("needs", "ingredient,,need\nflour 00,10442,30kg\n")
    expect run_command("order ingredients offers needs") == CommandResult { stdout }
  })
}

test "a broken row stops the command, and doesn't hide the rows below it" with scenarios {
  (file, sheet) = each(
    ("offers", "ingredient,supplier,pack,price\ncream,A,1,5l,9\ncream,B,1l,5"),
    ("needs", "ingredient,need\ncream,1,5l\ncream,2l"),
  )
  stderr = "packs: {file}: a row has a different number of cells than the header, on line 2\n"
  with_tool(() => {
    write_file(file, sheet)
    expect run_command("order ingredients offers needs") == CommandResult { exit_code: 2, stderr }
  })
}

test "ditto marks stop the command, in any of the sheets" with scenarios {
  (file, line, sheet) = each(
    ("needs", 3, "ingredient,need,notes\nrice,10kg,Friday\nflour,30kg,\"\nsugar,5kg,\"\n"),
    (
      "offers",
      3,
      "ingredient,supplier,pack,price\nrice,Harbor,25kg,40.00\nrice,\",10kg,12.00\nrice,\",5kg,9.00\n",
    ),
    ("ingredients", 2, "ingredient,unit,notes\nrice,kg,\"\nflour,kg,\"\n"),
  )
  with_tool(() => {
    write_file(file, sheet)
    ran = run_command("order ingredients offers needs")
    expect ran.exit_code == 2 and ran.stdout == ""
    expect ran.stderr.starts_with("packs: {file}: line {line}: ") and ran.stderr.contains("ditto")
  })
}

test "a reader that goes away ends the tool with 141" with scenarios {
  with_tool(() => {
    process = start_command("read 5kg")
    process.close_output()
    expect process.wait_for_exit(1m) == 141
  })
}

test "a need that wasn't ordered is reported even if the reader goes away" with scenarios {
  with_tool(() => {
    write_file("needs", "ingredient,need\ncream,2l\ncream,25")
    process = start_command("order ingredients offers needs")
    process.close_output()
    expect process.wait_for_exit(1m) == 141
    expect process.stderr() == "packs: needs, line 3: need: \"25\": there's no unit\n"
  })
}
