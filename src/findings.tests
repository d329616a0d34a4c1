import ./notes_view { cookbook }
import ./prose { paragraph }
import ./shopping { Outcome }

test "the findings name the widest gaps, and only real ones" {
  demands: List<(Good, Demand)> = [
    (:butter, Demand { got: 5, swapped: 30, gave_up: 100 }),
    (:margarine, Demand { got: 2, stood_in: 30 }),
    (:onions, Demand { got: 900, gave_up: 300 }),
    (:feta, Demand { swapped: 2 }),
    (:rice, Demand { got: 90, stood_in: 3 }),
  ]
  expect flattered_sentence(demands)
    == "The register flattered margarine: you sold 32, but people came in for 2."
  expect hidden_sentence(demands, weeks: 52)
    == "The register hid butter: people came in for 135, but you sold 5."
  expect flattered_sentence([(:rice, Demand { got: 9 })]) is none
  expect hidden_sentence([(:rice, Demand { got: 9 })], weeks: 52) is none
  expect abandoned_sentence([]) is none
}

test "in choosing the hidden good, one sale is added for each week opened" {
  demands: List<(Good, Demand)> = [
    (:butter, Demand { got: 11, swapped: 29 }),
    (:feta, Demand { swapped: 20 }),
  ]

  // They tie after 11 weeks, when 40 / (11 + 11) is 20 / (0 + 11).
  expect hidden_sentence(demands, weeks: 10)
    == "The register hid feta: people came in for 20, but you sold 0."
  expect hidden_sentence(demands, weeks: 12)
    == "The register hid butter: people came in for 40, but you sold 11."
}

test "the meal named as most abandoned is that, and not the one most often shopped for" {
  gave_up = Outcome.abandoned([:beef])
  outcomes: List<(Meal, Outcome)> = [
    (:tacos, gave_up),
    (:tacos, :cooked([])),
    (:tacos, :cooked([])),
    (:burgers, gave_up),
    (:burgers, gave_up),
    (:stew, gave_up),
  ]
  attempts = outcomes.map(((meal, outcome)) => Attempt { week: 1, household: 0, meal, outcome })
  expect abandoned_sentence(attempts) == "The meal most often abandoned was burgers (2 times)."
  expect abandoned_sentence(attempts[1..3]) is none
}

// With so few counts, ties are common.
type Times = Int where 0 <= it <= 3

test "the sentence names just the meals that no other outdid, in the cookbook's order" (
  times: [Times; 15],
  cooked: List<Meal>,
) {
  var attempts = cooked.map(meal => Attempt { week: 1, household: 0, meal, outcome: :cooked([]) })
  for at, meal in reverse Meal.all {
    attempts.grow_by(times[at], Attempt {
      week: 1,
      household: 0,
      meal,
      outcome: :abandoned([:beef]),
    })
  }

  worst = Meal.all.filter(meal => times.all(other => other <= times[Int(meal)]))
  titles = cookbook()
    .lines()
    .map(line => "{line.cut(':').0}")
    .filter(title => worst.any(meal => meal.title == title))
  count = times[Int(worst[0])]
  how_often = if count == 1 { "1 time" } else { "{count} times" }
  expected: Text? = if count == 0 {
    none
  } else if titles is [title] {
    "The meal most often abandoned was {title} ({how_often})."
  } else {
    "The meals most often abandoned were {listed(titles)} ({how_often} each)."
  }

  expect abandoned_sentence(attempts) == expected.map(sentence => paragraph(sentence))
}
