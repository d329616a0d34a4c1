import ./aunt
import ./game { Game }
import ./helpers { EarlyWeek, report_words_after, well_stocked }
import ./notes_view { cookbook }
import ./report { draw_up }
import ./shopping { Outcome }

test "the findings name the widest gaps, and only real ones" {
  demands: List<(Good, Demand)> = [
    (:butter, Demand { got: 5, swapped: 30, gave_up: 100 }),
    (:margarine, Demand { got: 2, stood_in: 30 }),
    (:onions, Demand { got: 900, gave_up: 300 }),
    (:feta, Demand { swapped: 2 }),
    (:rice, Demand { got: 90, stood_in: 3 }),
  ]
  expect flattered_sentence(demands)
    == "The register flattered margarine: you sold 32, but people came in for 2."
  expect hidden_sentence(demands, weeks: 52)
    == "The register hid butter: people came in for 135, but you sold 5."
  expect flattered_sentence([(:rice, Demand { got: 9 })]) is none
  expect hidden_sentence([(:rice, Demand { got: 9 })], weeks: 52) is none
  expect abandoned_sentence([]) is none
}

test "in choosing the hidden good, one sale is added for each week opened" {
  demands: List<(Good, Demand)> = [
    (:butter, Demand { got: 11, swapped: 29 }),
    (:feta, Demand { swapped: 20 }),
  ]

  // They tie after 11 weeks, when 40 / (11 + 11) is 20 / (0 + 11).
  expect hidden_sentence(demands, weeks: 10)
    == "The register hid feta: people came in for 20, but you sold 0."
  expect hidden_sentence(demands, weeks: 12)
    == "The register hid butter: people came in for 40, but you sold 11."
}

test "the meal named as most abandoned is that, and not the one most often shopped for" {
  gave_up = Outcome.abandoned([:beef])
  outcomes: List<(Meal, Outcome)> = [
    (:tacos, gave_up),
    (:tacos, :cooked([])),
    (:tacos, :cooked([])),
    (:burgers, gave_up),
    (:burgers, gave_up),
    (:stew, gave_up),
  ]
  attempts = outcomes.map(((meal, outcome)) => Attempt { week: 1, household: 0, meal, outcome })
  expect abandoned_sentence(attempts) == "The meal most often abandoned was burgers (2 times)."
  expect abandoned_sentence(attempts[1..3]) is none
}

// With so few counts, ties are common.
type Times = Int where 0 <= it <= 3

test "the sentence names just the meals that no other outdid, in the cookbook's order" (
  times: [Times; 15],
  cooked: List<Meal>,
) {
  var attempts = cooked.map(meal => Attempt { week: 1, household: 0, meal, outcome: :cooked([]) })
  for at, meal in reverse Meal.all {
    attempts.grow_by(times[at], Attempt {
      week: 1,
      household: 0,
      meal,
      outcome: :abandoned([:beef]),
    })
  }

  worst = Meal.all.filter(meal => times.all(other => other <= times[Int(meal)]))
  titles = cookbook()
    .lines()
    .map(line => "{line.cut(':').0}")
    .filter(title => worst.any(meal => meal.title == title))
  count = times[Int(worst[0])]
  how_often = if count == 1 { "1 time" } else { "{count} times" }
  expected: Text? = if count == 0 {
    none
  } else if titles is [title] {
    "The meal most often abandoned was {title} ({how_often})."
  } else {
    "The meals most often abandoned were {listed(titles)} ({how_often} each)."
  }

  expect abandoned_sentence(attempts) == expected.map(sentence => paragraph(sentence))
}

test "a quitter is told of every meal that ties for most abandoned" {
  expect report_words_after(Game.new(2), ["open", "quit"]) == """
    The register flattered ketchup: you sold 11, but people came in for 0.
    The register hid spinach: people came in for 15, but you sold 0.
    The meals most often abandoned were spaghetti, mapo tofu and a Greek salad (3
    times each).

    Of 72 meals in the neighborhood, you supplied 7 just as planned, 25 were made
    with what you had, 15 were abandoned and 25 went to the supermarket.
    Of 126 items delivered, 117 were sold, 2 were thrown out and 7 are on the
    shelf.

    Your profit so far: $59.60, after $0.00 in wages.
    Had you changed nothing: $59.60.
    People are surprised to hear that the shop is still open.
    """
}

test "a tie for most abandoned at the year's end" {
  findings = report_words_after(Game.new(55), ["open 52"]).cut_text("\n\n").0
  expect findings == """
    The register flattered cabbage: you sold 546, but people came in for 35.
    The register hid spinach: people came in for 1,083, but you sold 0.
    The meals most often abandoned were quesadillas and a Greek salad (134 times
    each).
    The cooking show's dish was grilled cheese.
    """
}

test "a tie at one is 1 time each" {
  expect report_words_after(well_stocked(10), ["open", "chat", "quit"])
    .contains("\nThe meals most often abandoned were a curry and a stew (1 time each).\n")
}

test "the show's dish is named from the show's first week on, and never before" {
  expect Shop.new(2).neighborhood.cooking_show == CookingShow { dish: :tacos, first_week: 30 }
  weeks = each(1, 29, 30, 37, 38, 52)
  report = draw_up(Shop.after_weeks(2, aunt.plan_for(2), weeks), wages: 0, unchanged_profit: 0)
  if weeks < 30 {
    last_words = if weeks == 1 { "\ntimes each)." } else { " times)." }  // Week 1 ends in a tie.
    expect not report.contains("cooking show") and report.contains("{last_words}\n\nOf ")
  } else {
    expect report.contains(" times).\nThe cooking show's dish was tacos.\n\nOf ")
  }
}

test "a quitter reads of the cooking show only if the street has talked of it" (
  seed: Int,
  weeks: EarlyWeek,
) {
  var game = Game.new(seed)
  has_heard = game.respond("open {weeks}").contains("cooking show")
  expect game.respond("quit").contains("cooking show") == has_heard
}
