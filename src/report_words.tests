// The sentences under the report's table, as a player reads them at the end of a game.
import ./game { Game }
import ./goods { Good }
import ./helpers { figures_in, report_words_after, report_words_in, well_stocked }

test "a year without a chat earns a name for being well stocked, and not for listening" {
  expect report_words_after(well_stocked(0), ["open 52"]) == """
    The register flattered chicken: you sold 347, but people came in for 123.
    The register hid onions: people came in for 1,867, but you sold 624.
    The meal most often abandoned was a stew (165 times).
    The cooking show's dish was a Greek salad.

    Of 3,877 meals in the neighborhood, you supplied 1,372 just as planned, 1,031
    were made with what you had, 593 were abandoned and 881 went to the
    supermarket.
    Of 9,255 items delivered, 8,394 were sold, 760 were thrown out and 101 are on
    the shelf.

    Your profit for the year: $7,376.40, after $0.00 in wages.
    Had you changed nothing: $514.10.
    Word is getting around that you're well stocked.
    """
}

test "a refused chat isn't listening" {
  expect report_words_after(well_stocked(17), ["chat", "open", "quit"])
    .ends_with("\nWord is getting around that you're well stocked.")
}

test "one paid chat is listening, even if it came after the shop last opened" {
  expect report_words_after(well_stocked(10), ["open", "chat", "quit"])
    .ends_with("\nWord is getting around that you listen.")
}

// These leave the plan alone, so a well stocked shop stays so.
type Routine = open | chat | notes

test "the closing line goes by the share of meals as planned, and by whether a chat was paid for" (
  seed: Int,
  routines: List<Routine>,
) {
  var game = well_stocked(seed), has_paid = false
  for routine in routines.first_items(6) + [Routine.open] + routines.last_items(1) {
    if game.respond(routine.name).starts_with("You pay") { has_paid = true }
  }

  words = report_words_in(game.respond(each("quit", "open 52")))
  (_, some(sentence)) = words.cut_text("Of ") else panic("the meals are counted")
  [meals, as_planned, ..] = figures_in(sentence) else panic("five figures")
  closing_line = match 100 * as_planned / meals {
    0..=14 => "People are surprised to hear that the shop is still open."
    15..=29 => "It's a handy shop, people say, if you don't mind what you get."
    30..=44 if has_paid => "Word is getting around that you listen."
    30..=44 => "Word is getting around that you're well stocked."
    45..=59 => "People have started writing their lists with your shelves in mind."
    else => "The supermarket has sent someone to take notes."
  }

  expect words.ends_with("\n{closing_line}")
  expect has_paid or not words.contains("listen")
}

// A new game in which only these goods are ordered.
fn ordering_only(seed: Int, orders: Str) -> Game {
  var game = Game.new(seed)
  for good in Good.all { _ = game.respond("order {good.name} 0") }
  _ = game.respond("order {orders}")
  game
}

// The paragraphs that count the meals and the items.
fn tallies_in(words: Str) -> Text {
  (_, some(rest)) = words.cut_text("\n\nOf ") else panic("the meals are counted")
  "Of {rest.cut_text("\n\n").0}"
}

test "one item was delivered, and is on the shelf" {
  expect tallies_in(report_words_after(ordering_only(2, "pasta 1"), ["open", "quit"])) == """
    Of 72 meals in the neighborhood, you supplied 0 just as planned, 0 were made
    with what you had, 47 were abandoned and 25 went to the supermarket.
    Of 1 item delivered, 0 were sold, 0 were thrown out and 1 is on the shelf.
    """
}

test "one meal was made, and one item was thrown out" {
  game = ordering_only(0, "bread 1 eggs 1 margarine 1")
  expect tallies_in(report_words_after(game, ["open", "quit"])) == """
    Of 77 meals in the neighborhood, you supplied 0 just as planned, 1 was made
    with what you had, 32 were abandoned and 44 went to the supermarket.
    Of 3 items delivered, 2 were sold, 1 was thrown out and 0 are on the shelf.
    """
}

test "one meal was abandoned" {
  expect tallies_in(report_words_after(well_stocked(17), ["open", "quit"])) == """
    Of 70 meals in the neighborhood, you supplied 28 just as planned, 9 were made
    with what you had, 1 was abandoned and 32 went to the supermarket.
    Of 256 items delivered, 135 were sold, 16 were thrown out and 105 are on the
    shelf.
    """
}

test "Aunt Vera's first week can leave a count of one" {
  (seed, phrase) = each((1, " 1 is on the shelf"), (13, " 1 was thrown out"))
  expect report_words_after(Game.new(seed), ["open", "quit"]).replace("\n", " ").contains(phrase)
}
