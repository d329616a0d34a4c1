import server/scenarios { becomes_true, run_command, start_command }

fn with_machine(scene: fn()) { scenarios.run(main, autostart: false, scene) }

test "each line is answered as it's typed" with scenarios {
  with_machine(() => {
    game = start_command("--seed 7")
    expect becomes_true(1s, () => game.stdout().ends_with("Week 1 of 52, spring. What now?\n"))
    expect game.stdout().starts_with("THE CORNER GROCERY (seed 7)\n")
    game.type_text("shelf\n")
    expect becomes_true(1s, () => game.stdout().contains("Free shelf: 0 of 96 inches."))
    game.type_text("quit\n")
    expect game.wait_for_exit(1s) == 0
  })
}

test "the game ends quietly with its input, and a bad seed is refused" with scenarios {
  with_machine(() => {
    expect run_command("").exit_code == 0
    expect run_command("--seed tofu").exit_code == 2
  })
}

test "control characters aren't echoed" with scenarios {
  with_machine(() => {
    expect run_command("", input: "order \u{1b}[2j 1\n").stdout.contains("no \"\u{fffd}[2j\"")
  })
}
