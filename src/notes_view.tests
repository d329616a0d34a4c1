import ./game { Game }
import ./goods { Good }
import ./helpers { row_for, speeches_in }
import ./shop { Attempt }
import ./shopping { Outcome, Pick }

fn visit(household: Size, outcomes: [Outcome]) -> Story {
  attempts = outcomes.map(outcome => Attempt { week: 1, household, meal: :grilled_cheese, outcome })
  Story { week: 1, household, attempts }
}

test "each figure is under its own heading, and a good that nobody mentioned has no row" {
  bread = Pick { wanted: :bread, bought: :bread }
  tortillas = Pick { wanted: :bread, bought: :tortillas }
  cheddar = Pick { wanted: :cheddar, bought: :cheddar }
  margarine = Pick { wanted: :butter, bought: :margarine }
  stories = [
    visit(0, [:cooked([bread, cheddar, margarine]), :abandoned([:cheddar])]),
    visit(1, [:cooked([tortillas, cheddar, margarine])]),
  ]
  expect notes(stories) == """
    YOUR NOTES, on 2 visits
    Good       Came in for  Got it  Bought as a substitute
    bread                3       1                       0
    butter               3       0                       0
    cheddar              3       2                       0
    tortillas            0       0                       1
    margarine            0       0                       2
    If every household came in, you'd have 30 visits a week.
    """
}

test "the cookbook has every meal" { expect cookbook().contains("\n{each(Meal.all).title}: ") }

test "the notes have only what was heard, in the weeks asked for" {
  var game = Game.new(1)
  _ = game.respond("open")
  expect game.respond("notes") == "You have no notes from then. Try a chat."
  _ = game.respond("chat")
  notes = game.respond("notes")
  expect notes.starts_with("YOUR NOTES, on 4 visits\n")

  _ = game.respond("open 2")
  expect game.respond("notes") == notes and game.respond("notes 3") == notes
  expect game.respond("notes 2") == "You have no notes from then. Try a chat."
}

test "the notes add up all that the named customers did, for the whole year" {
  var game = Game.new(2), heard = List<Attempt>(), visits = 0
  for week in 1..=51 {
    _ = game.respond("open")
    names = speeches_in(game.respond("chat")).map(speech => speech.0)
    visits += names.size
    for attempt in game.shop.attempts {
      name = game.shop.neighborhood.households[attempt.household].name
      if attempt.week == week and names.has(name) { heard.push(attempt) }
    }
  }

  notes = game.respond("notes")
  expect notes.starts_with("YOUR NOTES, on {visits} visits\n")
  needs = heard.flat_map(attempt => attempt.meal.recipe())
  picks = heard.flat_map(attempt => if attempt.outcome is :cooked(basket) { basket } else { [] })
  for good in Good.all {
    wanted = needs.count(need => need.first_choice == good)
    got = picks.count(pick => pick.bought == good and pick.wanted == good)
    stood_in = picks.count(pick => pick.bought == good and pick.wanted != good)
    row = row_for(good, notes) else panic("every good comes up in a year")
    expect row == ["{wanted}", "{got}", "{stood_in}"]
  }
}
