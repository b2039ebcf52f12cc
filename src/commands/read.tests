// What `read` prints.
import server/scenarios { CommandResult }
import ../main { Sheets, run_packs }

test "read shows each code's nesting and totals" with scenarios {
  stdout = """
    4/6x400g (dr 240g)
      nesting  4 packs of 6 items
      net      9600 g
      drained  5760 g
    9.5-11lb
      nesting  1 item
      net      9.5-11 lb

    """
  expect run_packs("read '4x6x400G(dr240g)' '9.5-11#'") == CommandResult { stdout }
}

test "read settles units by the ingredient that's named" with scenarios {
  expect run_packs("read 12/32oz --ingredients ingredients --for Cream")
    == CommandResult { stdout: "12x32oz\n  nesting  12 items\n  net      384 floz\n" }
  expect run_packs("read 12/32oz --ingredients ingredients --for tofu")
    == CommandResult { exit_code: 2, stderr: "packs: ingredients doesn't list tofu\n" }
  expect run_packs("read 12/32oz --ingredients lost --for cream")
    == CommandResult { exit_code: 2, stderr: "packs: lost: no such file or folder\n" }
  expect run_packs("read 12/32oz --for cream").exit_code == 2
}

test "read reports a bad or unclear code, and goes on" with scenarios {
  expect run_packs("read 0x5g 12/32oz 2x5l") == CommandResult {
    exit_code: 1,
    stdout: "2x5l\n  nesting  2 items\n  net      10 l\n",
    stderr: """
      packs: "0x5g": a count or an amount is zero
      packs: "12/32oz": oz may be a weight or a volume, so the ingredient's form is needed

      """,
  }
}

test "read tells grades from nesting" with scenarios {
  stdout = """
    16x20ct
      nesting  16 items
      net      320 ct
    20x25ct
      nesting  20 items
      net      500 ct
    16x20g
      nesting  16 items
      net      320 g

    """
  ran = run_packs("read 16x20ct 5/21/25ea 20/25ct '31/40 pcs (dr 500g)' 16/20g")
  expect ran.exit_code == 1 and ran.stdout == stdout
  expect ran.stderr.lines().map(line => line.contains("grade")) == [true, true]
}

test "read tells the period of dr. from a decimal point" with scenarios {
  codes = "'3kg (DR.2kg)' '400g (dr240g)' '400g(Drained.240g)' '400g (dr .24kg)' .5kg 1/2x25kg"
  stdout = """
    400g (dr 240g)
      nesting  1 item
      net      400 g
      drained  240 g
    400g (dr 0.24kg)
      nesting  1 item
      net      400 g
      drained  0.24 kg
    0.5kg
      nesting  1 item
      net      0.5 kg
    1/2x25kg
      nesting  1 pack of 2 items
      net      50 kg

    """
  ran = run_packs("read {codes}")
  expect ran.exit_code == 1 and ran.stdout == stdout
  expect ran.stderr.lines().map(line => line.contains("(dr 240g)")) == [true, true]
}

test "read settles a missing unit and an ounce, and still refuses a fraction" with scenarios {
  sheets = Sheets { ingredients: "ingredient,unit,form,bare_unit\ncream,l,liquid,ml\n" }
  stdout = """
    6x400
      nesting  6 items
      net      2400 ml
    2/3/4x5-6oz
      nesting  2 packs of 3 packs of 4 items
      net      120-144 floz

    """
  stderr = """
    packs: "1/2gal": the last slash may be a fraction, so write it like 1x2gal or like 0.5gal

    """
  expect run_packs("read 6x400 1/2gal '2*3x4/5-6oz' --ingredients ingredients --for Cream", sheets)
    == CommandResult { exit_code: 1, stdout, stderr }
}
