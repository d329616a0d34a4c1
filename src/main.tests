import server/scenarios { becomes_true, run_command, start_command }

fn with_machine(scene: fn()) { scenarios.run(main, autostart: false, scene) }

test "each line is answered as it's typed" with scenarios {
  with_machine(() => {
    game = start_command("--seed 7")
    expect becomes_true(1s, () => game.stdout().ends_with("Week 1 of 52, spring. What now?\n"))
    expect game.stdout().starts_with("THE CORNER GROCERY (seed 7)\n")
    game.type_text("shelf\n")
    expect becomes_true(1s, () => game.stdout().contains("Free shelf: 0 of 96 inches."))
    game.type_text("quit\n")
    expect game.wait_for_exit(1s) == 0
  })
}

test "the game ends quietly with its input, and a bad seed is refused" with scenarios {
  with_machine(() => {
    expect run_command("").exit_code == 0
    expect run_command("--seed tofu").exit_code == 2
  })
}

test "nothing is read after a quit, and the end of the input gives no report" with scenarios {
  with_machine(() => {
    ended = run_command("--seed 2", input: "open 40\n")
    expect ended.exit_code == 0 and ended.stdout.ends_with("-- Week 41 of 52, winter. What now?\n")
    expect not ended.stdout.contains("REPORT")

    quit = run_command("--seed 2", input: "open 40\nquit\nopen\n")
    expect quit.exit_code == 0
    expect quit.stdout.starts_with(
      "{ended.stdout}You hang up your apron.\n\nTHE YEAR'S REPORT, after"
    )
    expect quit.stdout.ends_with("People are surprised to hear that the shop is still open.\n")
  })
}

test "a quit after week 52 is never read, so there's just one report" with scenarios {
  with_machine(() => {
    year = "order chicken 4\nopen 51\nopen\n"
    expect run_command("--seed 5", input: "{year}quit\n") == run_command("--seed 5", input: year)
  })
}

test "control characters aren't echoed" with scenarios {
  with_machine(() => {
    expect run_command("", input: "order \u{1b}[2j 1\n").stdout.contains("no \"\u{fffd}[2j\"")
  })
}
