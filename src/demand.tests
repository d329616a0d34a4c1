import ./aunt
import ./shop { Shop }
import ./shopping { Outcome }

fn omelets(outcome: Outcome) -> Attempt {
  Attempt { week: 1, household: 0, meal: :omelets, outcome }
}

test "each want is counted under what became of it" {
  attempts: List<Attempt> = [
    omelets(:cooked([
      Pick { wanted: :eggs, bought: :eggs },
      Pick { wanted: :butter, bought: :margarine },
      Pick { wanted: :feta, bought: none },
    ])),
    omelets(:abandoned([:butter])),
  ]
  expect demand_for(:eggs, attempts) == Demand { got: 1, gave_up: 1 }
  expect demand_for(:butter, attempts) == Demand { swapped: 1, gave_up: 1 }
  expect demand_for(:feta, attempts) == Demand { went_without: 1, gave_up: 1 }
  expect demand_for(:margarine, attempts) == Demand { stood_in: 1 }
}

test "what's wanted is what the recipes call for" (seed: Int) {
  shop = Shop.after_weeks(seed, aunt.plan_for(seed), 3)
  needs = shop.attempts.flat_map(attempt => attempt.meal.recipe())
  for (good, demand) in ranked(shop.attempts) {
    expect demand.wanted() == needs.count(need => need.first_choice == good)
  }
}
