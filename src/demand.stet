// Adds up what people came in for, and what became of each want.
import ./goods { Good }
import ./shop { Attempt, Shop }
import ./shopping { Pick }

// The demand for one good.
pub data Demand {
  got: Int = 0,           // They wanted it, and bought it.
  swapped: Int = 0,       // They wanted it, and bought a substitute.
  went_without: Int = 0,  // They wanted it, and cooked the meal without it.
  gave_up: Int = 0,       // They wanted it for a meal that they abandoned, whatever was missing.
  stood_in: Int = 0,      // They wanted something else, and bought this.
}

pub fn Demand.wanted(self) -> Int { @got + @swapped + @went_without + @gave_up }

pub fn Demand.sold(self) -> Int { @got + @stood_in }

fn Demand.add_pick(edit self, pick: Pick, good: Good) {
  if pick.wanted != good {
    if pick.bought == good { @stood_in += 1 }
  } else if pick.bought == good {
    @got += 1
  } else if pick.bought is none {
    @went_without += 1
  } else {
    @swapped += 1
  }
}

spec fn count_picks(attempts: [Attempt], matches: fn(Pick) -> Bool) -> Int {
  attempts.sum(attempt => if attempt.outcome is :cooked(picks) { picks.count(matches) } else { 0 })
}

pub fn demand_for(good: Good, attempts: [Attempt]) -> Demand {
  // Each sale is counted once, as a first choice or as a substitute.
  claim result.got + result.stood_in == attempts.sum(attempt => attempt.outcome.count_bought(good))

  // Each want is counted under what became of it.
  claim result.got == count_picks(attempts, pick => pick.wanted == good and pick.bought == good)
  claim result.swapped == count_picks(
    attempts,
    pick => pick.wanted == good and pick.bought is some(other) and other != good,
  )
  claim result.went_without
    == count_picks(attempts, pick => pick.wanted == good and pick.bought is none)
  claim result.gave_up == attempts
    .filter(attempt => attempt.outcome is :abandoned(_))
    .sum(attempt => attempt.meal.recipe().count(need => need.first_choice == good))

  var demand = Demand {}
  for attempt in attempts {
    match attempt.outcome {
      :cooked(picks) => for pick in picks { demand.add_pick(pick, good) }
      :abandoned(_) =>
        demand.gave_up += attempt.meal.recipe().count(need => need.first_choice == good)
    }
  }

  demand
}

// The report's account of why a good was bought adds up to what the register says.
pub proof fn demand_explains_every_sale(shop: Shop, good: Good) {
  claim demand_for(good, shop.attempts).sold() == shop.stock.bin(good).sold
}

// Every good with its demand, most wanted first.
pub fn ranked(attempts: [Attempt]) -> List<(Good, Demand)> {
  Good.all
    .map(good => (good, demand_for(good, attempts)))
    .sorted_by(((_, demand)) => -demand.wanted())
}
