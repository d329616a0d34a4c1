import server/scenarios { becomes_true, run_command, start_command }

fn with_machine(scene: fn()) { scenarios.run(main, autostart: false, scene) }

test "each line is answered as it's typed" with scenarios {
  with_machine(() => {
    game = start_command("--seed 7")
    expect becomes_true(1s, () => game.stdout().ends_with("Week 1 of 52, spring. What now?\n"))
    expect game.stdout().starts_with("THE CORNER GROCERY (seed 7)\n")
    game.type_text("shelf\n")
    expect becomes_true(1s, () => game.stdout().contains("Free shelf: 0 of 96 inches."))
    game.type_text("quit\n")
    expect game.wait_for_exit(1s) == 0
  })
}

test "the game ends quietly with its input, and a bad seed is refused" with scenarios {
  with_machine(() => {
    expect run_command("").exit_code == 0
    refused = run_command("--seed tofu")
    expect refused.exit_code == 2 and refused.stdout == "" and refused.stderr.contains("integer")
  })
}

test "nothing is read after a quit, and the end of the input gives no report" with scenarios {
  with_machine(() => {
    ended = run_command("--seed 2", input: "open 40\n")
    expect ended.exit_code == 0 and ended.stdout.ends_with("-- Week 41 of 52, winter. What now?\n")
    expect not ended.stdout.contains("REPORT")

    quit = run_command("--seed 2", input: "open 40\nquit\nopen\n")
    expect quit.exit_code == 0
    expect quit.stdout.starts_with(
      "{ended.stdout}You hang up your apron.\n\nTHE YEAR'S REPORT, after"
    )
    expect quit.stdout.ends_with("People are surprised to hear that the shop is still open.\n")
  })
}

test "a quit after week 52 is never read, so there's just one report" with scenarios {
  with_machine(() => {
    year = "order chicken 4\nopen 51\nopen\n"
    expect run_command("--seed 5", input: "{year}quit\n") == run_command("--seed 5", input: year)
  })
}

test "control characters aren't echoed" with scenarios {
  with_machine(() => {
    expect run_command("", input: "order \u{1b}[2j 1\n").stdout.contains("no \"\u{fffd}[2j\"")
  })
}

test "each mistyped line is explained, and a blank one just brings the prompt back" with scenarios {
  lines = [
    "dance",
    "",
    "quit now",
    "order kale 1",
    "shelf eggs 97",
    "keep eggs -1",
    "open 0",
    "open 4 weeks",
    "notes all",
    "  KEEP Pasta 12,\tRice 8 ",
    "quit",
  ]
  printed = """
    THE CORNER GROCERY (seed 3)

    Aunt Vera has retired, and left you eight feet of shelf and her standing order.
    "Just stock what sells," she says. "The register never lies." It's true that
    nobody ever complains. Still, a lot of them seem to go to the supermarket.
    You have one year.

      shelf                   look over the shelf, the prices and your orders
      shelf tofu 3 pasta 4    give goods so many inches of shelf
      order tofu 6 pasta 0    order so many a week, until you say otherwise
      keep pasta 12 rice 8    have the van top goods up to so many each week
      open, or open 4         open the shop for a week, or for several
      register, register 4    see what sold all year, or in the last few weeks
      chat                    spend an hour with last week's customers, for $8
      notes, notes 4          add up what you've heard all year, or lately
      recipes                 see what goes into each meal
      help                    show this list
      quit                    give up the shop

    The van comes as each week starts. There's no back room, so if a delivery
    doesn't fit, the oldest stock is thrown out. So is anything that spoils.

    -- Week 1 of 52, spring. What now?
    That isn't a command. Type help to see them.

    -- Week 1 of 52, spring. What now?

    -- Week 1 of 52, spring. What now?
    That isn't a command. Type help to see them.

    -- Week 1 of 52, spring. What now?
    The wholesaler has no "kale". Type shelf to see the goods.

    -- Week 1 of 52, spring. What now?
    The whole shelf is only 96 inches long.

    -- Week 1 of 52, spring. What now?
    Put a whole number after eggs, as in "eggs 4".

    -- Week 1 of 52, spring. What now?
    Give a number of weeks, such as 4.

    -- Week 1 of 52, spring. What now?
    Give a number of weeks, such as 4.

    -- Week 1 of 52, spring. What now?
    Give a number of weeks, such as 4.

    -- Week 1 of 52, spring. What now?
    pasta: 7 inches, room for 21, kept at 12. The next van brings 12.
    rice: 4 inches, room for 12, kept at 8. The next van brings 8.
    Free shelf: 0 of 96 inches.

    -- Week 1 of 52, spring. What now?
    You hang up your apron.
    """
  with_machine(() => {
    played = run_command("--seed 3", input: "{lines.join("\n")}\n")
    expect played.exit_code == 0 and played.stdout == "{printed}\n"
  })
}
