// What `order` prints.
import server/scenarios { CommandResult }
import ../main { Sheets, run_packs }

test "order covers each need at the lowest cost" with scenarios {
  stdout = """
    ingredient  need      supplier  pack                cases  usable          cost
    chickpeas   10 kg     Harbor    4/6x400g (dr 240g)      2  11.52 kg       43.20
    olive oil   30 l      Valley    1x35lb                  2  34.892 l      244.00
    brisket     18-21 kg  Harbor    2x4.5-5.5kg             3  21.6-26.4 kg  297.00
    lemons      20 dz     Valley    10kg                    3  20-25 dz       81.60
    total                                                                    665.80

    """
  expect run_packs("order ingredients offers needs") == CommandResult { stdout }
}

test "order reports each need that it can't cover" with scenarios {
  sheets = Sheets {
    needs: "ingredient,need\ncream,5kg\nchickpeas,25\nbrisket,0kg\ntofu,1kg\ncream,3gal\ncream,1lb",
  }

  stderr = """
    packs: offers, line 6: pack: "12x32oz": weight and volume can't be compared without the ingredient's density
    packs: needs, line 2: no offer of cream can be used
    packs: needs, line 3: need: "25": there's no unit
    packs: needs, line 4: need: "0kg": a count or an amount is zero
    packs: needs, line 5: ingredient: "tofu" isn't in the sheet of ingredients
    packs: needs, line 7: no offer of cream can be used

    """
  ran = run_packs("order ingredients offers needs", sheets)
  expect ran.exit_code == 1 and ran.stderr == stderr and ran.stdout.lines().size == 3
  expect ran.stdout.lines()[1] == "cream       3 gal  Harbor    12x32oz      1  3 gal   54.00"
}

test "order reports the offers that it can't read, even if it covers every need" with scenarios {
  sheets = Sheets {
    offers: "ingredient,supplier,pack,price\ncream,A,1l,\n\n,,,\ncream,A,1l,\ncream,B,1l,5",
    needs: "ingredient,need\ncream,2l",
  }

  stderr = """
    packs: offers, line 2: price: can't be empty
    packs: offers, line 5: price: can't be empty

    """
  ran = run_packs("order ingredients offers needs", sheets)
  expect ran.exit_code == 1 and ran.stderr == stderr
  expect ran.stdout.lines()[1] == "cream       2 l   B         1l        2  2 l     10.00"
}

test "a shrimp grade is reported, and doesn't win the order" with scenarios {
  sheets = Sheets {
    ingredients: "ingredient,unit,piece_weight\nshrimp,lb,25g\n",
    offers: "ingredient,supplier,pack,price\nshrimp,Harbor,16/20ct,45.00\nshrimp,Valley,5x2lb,80.00\n",
    needs: "ingredient,need\nshrimp,15lb\n",
  }

  stdout = """
    ingredient  need   supplier  pack   cases  usable    cost
    shrimp      15 lb  Valley    5x2lb      2  20 lb   160.00
    total                                              160.00

    """
  stderr = """
    packs: offers, line 2: pack: "16/20ct": it looks like a size grade, so give the case's weight, or use an x if it really is nesting

    """
  expect run_packs("order ingredients offers needs", sheets)
    == CommandResult { exit_code: 1, stdout, stderr }
}

test "an offer with a period after dr is reported, and doesn't drain to 0.24 g" with scenarios {
  sheets = Sheets {
    ingredients: "ingredient,unit\nchickpeas,kg\n",
    offers: """
      ingredient,supplier,pack,price
      chickpeas,Harbor,4/6x400g (dr.240g),21.60
      chickpeas,Valley,6x2.5kg (dr 1.5kg),29.70
      """,
    needs: "ingredient,need\nchickpeas,10kg\n",
  }

  stdout = """
    ingredient  need   supplier  pack                cases  usable   cost
    chickpeas   10 kg  Valley    6x2.5kg (dr 1.5kg)      2  18 kg   59.40
    total                                                           59.40

    """
  stderr = """
    packs: offers, line 2: pack: "4/6x400g (dr.240g)": a period after dr or drained may be a decimal point, so write it like (dr 240g)

    """
  expect run_packs("order ingredients offers needs", sheets)
    == CommandResult { exit_code: 1, stdout, stderr }
}

test "order buys each row by itself, and takes the first of tied offers" with scenarios {
  sheets = Sheets {
    ingredients: "ingredient,unit\nrice,kg\n",
    offers: """
      ingredient,supplier,pack,price
      rice,Harbor,10kg,20.00
      rice,Valley,5kg,10.00

      """,
    needs: "ingredient,need\nrice,10kg\nrice,3kg\nRice,9-14kg\n",
  }

  stdout = """
    ingredient  need     supplier  pack  cases  usable   cost
    rice        10 kg    Harbor    10kg      1  10 kg   20.00
    rice        3 kg     Valley    5kg       1  5 kg    10.00
    rice        9-14 kg  Valley    5kg       3  15 kg   30.00
    total                                               60.00

    """
  expect run_packs("order ingredients offers needs", sheets) == CommandResult { stdout }
}
