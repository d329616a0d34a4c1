import ./game { Game }
import ./helpers { Stretch }

test "a single open says that everyone is talking only in a week of the show" {
  var game = Game.new(1)
  first = game.shop.neighborhood.cooking_show.first_week
  for week in 1..=52 {
    expect game.respond("open").contains("everyone is talking") == (first <= week < first + 8)
  }
}

// Opens for that many weeks, and checks all that's said between the count of households and the
// year's report.
fn expect_word_of_the_show(edit game: Game, weeks: Int) {
  show = game.shop.neighborhood.cooking_show.first_week
  first = game.shop.weeks_done() + 1
  last = min(first + weeks - 1, 52)
  expected: List<Text> = if last < show or first > show + 7 {
    []
  } else if last <= show + 7 {
    ["Out on the street, everyone is talking about a dish from a cooking show."]
  } else {
    ["For a while, everyone was talking about a dish from a cooking show."]
  }

  reply = game.respond("open {weeks}")
  lines = reply.cut_text("\n\nTHE YEAR'S REPORT").0.lines().map(line => "{line}")
  count_at = lines.find_where(line => line.contains("households came in"))
    else panic("every open counts the households")
  expect lines[count_at + 1..] == expected
}

test "an open that begins or ends at an edge of the show" {
  var game = Game.new(1)
  show = game.shop.neighborhood.cooking_show.first_week
  first = show + each(-1, 0, 7, 8)
  last = show + each(-1, 0, 7, 8, 99)
  if first <= last {
    expect_word_of_the_show(edit game, first - 1)
    expect_word_of_the_show(edit game, last - first + 1)
  }
}

test "however the year is split, each open that covers the show speaks of it, and no other" (
  seed: Int,
  stretches: List<Stretch>,
) {
  var game = Game.new(seed)
  for weeks in stretches {
    if not game.is_over() { expect_word_of_the_show(edit game, weeks) }
  }

  if not game.is_over() { expect_word_of_the_show(edit game, 52) }
}
