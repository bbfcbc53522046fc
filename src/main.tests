import server/scenarios { CommandResult, run_command }

fn with_game(scene: fn()) { scenarios.run(main, autostart: false, scene) }

fn transcript(input: [u8]) -> Text {
  result = run_command("--seed 1", input: input)
  expect result.exit_code == 0 and result.stderr == ""
  result.stdout
}

test "the game stops at quit, or when the input ends" with scenarios {
  with_game(() => {
    expect transcript("").starts_with("THE OVERGROWN FAIRGROUND (park 1)\n")
    expect transcript("\n  \n") == transcript("")
    expect transcript("quit\nnext\n") == transcript("") + "You lock the gates behind you.\n\n"
  })
}

test "work is charged for, and mistakes are free" with scenarios {
  with_game(() => {
    expect transcript(concat(["prop s1\r\nprop s1\n", [255, 0, 10], "prop s2"]))
      == transcript("") + """
        The crew wedges a prop under S1.
        You have $185 and 5 days of work left.

        S1 has a prop already.

        That's not a command. Type help to see them.

        The crew wedges a prop under S2.
        You have $170 and 4 days of work left.


        """
  })
}

test "doing nothing loses after twenty weeks" with scenarios {
  with_game(() => {
    output = transcript("next\n".repeat(25))
    expect output.count("REPORT FOR WEEK") == 20
    expect output.contains("THE SEASON IS OVER\nYou had 0 of the 5 rides open.")
  })
}

test "a random park can be played again by its number" with scenarios {
  with_game(() => {
    first = run_command("", input: "next\n")
    (_, some(rest)) = first.stdout.cut_text("(park ") else panic("the welcome names the park")
    expect run_command("--seed {rest.cut(')').0}", input: "next\n") == first
    expect run_command("--seed x").exit_code == 2
  })
}
