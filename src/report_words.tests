// The sentences under the report's table, as a player reads them at the end of a game.
import ./game { Game }
import ./goods { Good }
import ./helpers { figures_in }

fn words_in(reply: Str) -> Text {
  (_, some(report)) = reply.cut_text("THE YEAR'S REPORT") else panic("there's a report")
  report.cut_text("\n\n").1 else panic("a blank line follows the table")
}

// Types those lines, the last of which ends the game.
fn words_after(take game: Game, lines: [Str]) -> Text {
  var reply = ""
  for line in lines { reply = game.respond(line) }
  words_in(reply)
}

// A new game in which all twenty goods have shelf, and are kept full.
fn well_stocked(seed: Int) -> Game {
  var game = Game.new(seed)
  shares = [
    "bread 7 tortillas 5 pasta 5 noodles 5 rice 5 potatoes 7 eggs 6 butter 3 margarine 3 cheddar 3",
    "feta 3 beef 6 chicken 6 tofu 4 beans 3 tomatoes 6 ketchup 4 onions 3 spinach 6 cabbage 6",
  ]
  levels = [
    "bread 14 tortillas 15 pasta 15 noodles 15 rice 15 potatoes 14 eggs 12 butter 12 margarine 12",
    "cheddar 12 feta 12 beef 12 chicken 12 tofu 12 beans 12 tomatoes 12 ketchup 12 onions 12",
    "spinach 12 cabbage 12",
  ]
  _ = game.respond("shelf {shares.join(" ")}")
  _ = game.respond("keep {levels.join(" ")}")
  game
}

test "a year without a chat earns a name for being well stocked, and not for listening" {
  expect words_after(well_stocked(0), ["open 52"]) == """
    The register flattered chicken: you sold 347, but people came in for 123.
    The register hid onions: people came in for 1,867, but you sold 624.
    The meal most often abandoned was a stew (165 times).
    The cooking show's dish was a Greek salad.

    Of 3,877 meals in the neighborhood, you supplied 1,372 just as planned, 1,031
    were made with what you had, 593 were abandoned and 881 went to the
    supermarket.
    Of 9,255 items delivered, 8,394 were sold, 760 were thrown out and 101 are on
    the shelf.

    Your profit for the year: $7,376.40, after $0.00 in wages.
    Had you changed nothing: $514.10.
    Word is getting around that you're well stocked.
    """
}

test "a refused chat isn't listening" {
  expect words_after(well_stocked(17), ["chat", "open", "quit"])
    .ends_with("\nWord is getting around that you're well stocked.")
}

test "one paid chat is listening, even if it came after the shop last opened" {
  expect words_after(well_stocked(10), ["open", "chat", "quit"])
    .ends_with("\nWord is getting around that you listen.")
}

// These leave the plan alone, so a well stocked shop stays so.
type Routine = open | chat | notes

test "the closing line goes by the share of meals as planned, and by whether a chat was paid for" (
  seed: Int,
  routines: List<Routine>,
) {
  var game = well_stocked(seed), has_paid = false
  for routine in routines.first_items(6) + [Routine.open] + routines.last_items(1) {
    if game.respond(routine.name).starts_with("You pay") { has_paid = true }
  }

  words = words_in(game.respond(each("quit", "open 52")))
  (_, some(sentence)) = words.cut_text("Of ") else panic("the meals are counted")
  [meals, as_planned, ..] = figures_in(sentence) else panic("five figures")
  closing_line = match 100 * as_planned / meals {
    0..=14 => "People are surprised to hear that the shop is still open."
    15..=29 => "It's a handy shop, people say, if you don't mind what you get."
    30..=44 if has_paid => "Word is getting around that you listen."
    30..=44 => "Word is getting around that you're well stocked."
    45..=59 => "People have started writing their lists with your shelves in mind."
    else => "The supermarket has sent someone to take notes."
  }

  expect words.ends_with("\n{closing_line}")
  expect has_paid or not words.contains("listen")
}

test "a quitter is told of every meal that ties for most abandoned" {
  expect words_after(Game.new(2), ["open", "quit"]) == """
    The register flattered ketchup: you sold 11, but people came in for 0.
    The register hid spinach: people came in for 15, but you sold 0.
    The meals most often abandoned were spaghetti, mapo tofu and a Greek salad (3
    times each).

    Of 72 meals in the neighborhood, you supplied 7 just as planned, 25 were made
    with what you had, 15 were abandoned and 25 went to the supermarket.
    Of 126 items delivered, 117 were sold, 2 were thrown out and 7 are on the
    shelf.

    Your profit so far: $59.60, after $0.00 in wages.
    Had you changed nothing: $59.60.
    People are surprised to hear that the shop is still open.
    """
}

test "a tie for most abandoned at the year's end" {
  findings = words_after(Game.new(55), ["open 52"]).cut_text("\n\n").0
  expect findings == """
    The register flattered cabbage: you sold 546, but people came in for 35.
    The register hid spinach: people came in for 1,083, but you sold 0.
    The meals most often abandoned were quesadillas and a Greek salad (134 times
    each).
    The cooking show's dish was grilled cheese.
    """
}

test "a tie at one is 1 time each" {
  expect words_after(well_stocked(10), ["open", "chat", "quit"])
    .contains("\nThe meals most often abandoned were a curry and a stew (1 time each).\n")
}

// A new game in which only these goods are ordered.
fn ordering_only(seed: Int, orders: Str) -> Game {
  var game = Game.new(seed)
  for good in Good.all { _ = game.respond("order {good.name} 0") }
  _ = game.respond("order {orders}")
  game
}

// The paragraphs that count the meals and the items.
fn tallies_in(words: Str) -> Text {
  (_, some(rest)) = words.cut_text("\n\nOf ") else panic("the meals are counted")
  "Of {rest.cut_text("\n\n").0}"
}

test "one item was delivered, and is on the shelf" {
  expect tallies_in(words_after(ordering_only(2, "pasta 1"), ["open", "quit"])) == """
    Of 72 meals in the neighborhood, you supplied 0 just as planned, 0 were made
    with what you had, 47 were abandoned and 25 went to the supermarket.
    Of 1 item delivered, 0 were sold, 0 were thrown out and 1 is on the shelf.
    """
}

test "one meal was made, and one item was thrown out" {
  game = ordering_only(0, "bread 1 eggs 1 margarine 1")
  expect tallies_in(words_after(game, ["open", "quit"])) == """
    Of 77 meals in the neighborhood, you supplied 0 just as planned, 1 was made
    with what you had, 32 were abandoned and 44 went to the supermarket.
    Of 3 items delivered, 2 were sold, 1 was thrown out and 0 are on the shelf.
    """
}

test "one meal was abandoned" {
  expect tallies_in(words_after(well_stocked(17), ["open", "quit"])) == """
    Of 70 meals in the neighborhood, you supplied 28 just as planned, 9 were made
    with what you had, 1 was abandoned and 32 went to the supermarket.
    Of 256 items delivered, 135 were sold, 16 were thrown out and 105 are on the
    shelf.
    """
}

test "Aunt Vera's first week can leave a count of one" {
  (seed, phrase) = each((1, " 1 is on the shelf"), (13, " 1 was thrown out"))
  expect words_after(Game.new(seed), ["open", "quit"]).replace("\n", " ").contains(phrase)
}
