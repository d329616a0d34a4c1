import ./shop { Attempt }
import ./shopping { Outcome, Pick }

fn visit(household: Size, outcomes: [Outcome]) -> Story {
  attempts = outcomes.map(outcome => Attempt { week: 1, household, meal: :grilled_cheese, outcome })
  Story { week: 1, household, attempts }
}

test "each figure is under its own heading, and a good that nobody mentioned has no row" {
  bread = Pick { wanted: :bread, bought: :bread }
  tortillas = Pick { wanted: :bread, bought: :tortillas }
  cheddar = Pick { wanted: :cheddar, bought: :cheddar }
  margarine = Pick { wanted: :butter, bought: :margarine }
  stories = [
    visit(0, [:cooked([bread, cheddar, margarine]), :abandoned([:cheddar])]),
    visit(1, [:cooked([tortillas, cheddar, margarine])]),
  ]
  expect notes(stories) == """
    YOUR NOTES, on 2 visits
    Good       Came in for  Got it  Bought as a substitute
    bread                3       1                       0
    butter               3       0                       0
    cheddar              3       2                       0
    tortillas            0       0                       1
    margarine            0       0                       2
    If every household came in, you'd have 30 visits a week.
    """
}

test "the cookbook has every meal" { expect cookbook().contains("\n{each(Meal.all).title}: ") }
