// These tests run the real main, and the real Python, on a simulated machine.
import server/scenarios { CommandResult, run_command, start_command, write_file }

const example_ingredients: [u8] = embed "../examples/ingredients.csv"

fn with_tool(scene: fn()) {
  scenarios.run(main, autostart: false, () => {
    write_file("ingredients", example_ingredients)
    scene()
  })
}

test "read shows each code's nesting and totals" with scenarios {
  stdout = """
    4/6x400g (dr 240g)
      nesting  4 packs of 6 items
      net      9600 g
      drained  5760 g
    9.5-11lb
      nesting  1 item
      net      9.5-11 lb

    """
  with_tool(() => {
    expect run_command("read '4x6x400G(dr240g)' '9.5-11#'") == CommandResult { stdout }
  })
}

test "read reports a bad or unclear code, and goes on" with scenarios {
  with_tool(() => {
    expect run_command("read 0x5g 12/32oz 2x5l") == CommandResult {
      exit_code: 1,
      stdout: "2x5l\n  nesting  2 items\n  net      10 l\n",
      stderr: """
        packs: "0x5g": a count or an amount is zero
        packs: "12/32oz": oz may be a weight or a volume, so the ingredient's form is needed

        """,
    }
  })
}

test "read settles units by the ingredient that's named" with scenarios {
  with_tool(() => {
    expect run_command("read 12/32oz --ingredients ingredients --for Cream")
      == CommandResult { stdout: "12x32oz\n  nesting  12 items\n  net      384 floz\n" }
    expect run_command("read 12/32oz --ingredients ingredients --for tofu")
      == CommandResult { exit_code: 2, stderr: "packs: ingredients doesn't list tofu\n" }
    expect run_command("read 12/32oz --ingredients lost --for cream")
      == CommandResult { exit_code: 2, stderr: "packs: lost: no such file or folder\n" }
    expect run_command("read 12/32oz --for cream").exit_code == 2
  })
}

test "a reader that goes away ends the tool with 141" with scenarios {
  with_tool(() => {
    process = start_command("read 5kg")
    process.close_output()
    expect process.wait_for_exit(1m) == 141
  })
}
