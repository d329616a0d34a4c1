import ./helpers { Line }

fn tape_in(reply: Str) -> Text { reply.cut_text("\n\n").0 }

test "opening for several weeks is the same as opening for each" {
  var at_once = Game.new(3), one_by_one = Game.new(3)
  expect at_once.respond("register") == "The register is empty. Open the shop first."
  reply = at_once.respond("open 14")
  for _ in 0..13 { _ = one_by_one.respond("open") }
  expect tape_in(one_by_one.respond("open")) == at_once.respond("register 1")
  expect one_by_one.respond(each("register", "register 14", "register 99")) == tape_in(reply)
  expect at_once.prompt() == "-- Week 15 of 52, summer. What now?"
}

test "the register goes back to week 1, however late in the year" {
  var game = Game.new(3)
  tape = tape_in(game.respond("open 51"))
  expect game.respond("register") == tape
}

test "the year ends after week 52" {
  var game = Game.new(3)
  _ = game.respond("open 51")
  expect not game.is_over()
  expect game.respond("open 9999").starts_with("THE REGISTER, week 52\n")
  expect game.is_over()
}

test "whatever is typed, the game reaches its report and fits 80 columns" (
  seed: Int,
  lines: List<Line>,
) {
  var game = Game.new(seed), reply = ""
  for line in lines + [Line.with_number(:open, 30), Line.with_number(:open, 30)] {
    if game.is_over() { break }
    reply = game.respond(line.text())
    if line is not :noise(_) { expect reply.lines().all(row => row.size <= 80) }
  }

  expect game.has_quit or reply.contains("THE YEAR'S REPORT")
}
