// The report's findings, which are the sentences just under its table.
import ./calendar { Week }
import ./cooking_show { CookingShow }
import ./demand { Demand }
import ./goods { Good }
import ./meals { Meal }
import ./prose { listed, paragraph }
import ./shop { Attempt, Shop }

// The good whose sales most overstated its demand.
fn flattered_sentence(demands: [(Good, Demand)]) -> Text? {
  flattered = demands.filter(((_, want)) => want.sold() > want.wanted())
  (good, want) = try flattered.max_by(((_, want)) => want.sold() - want.wanted())
  sold = want.sold().with_commas()
  "The register flattered {good.name}: you sold {sold}, but people came in for {want.wanted().with_commas()}."
}

// The good whose sales most understated its demand. This goes by proportion, or it would always be
// a best seller. One sale a week is added, so that a good that hardly anyone wanted doesn't win.
fn hidden_sentence(demands: [(Good, Demand)], weeks: Size) -> Text? {
  hidden = demands.filter(((_, want)) => want.sold() < want.wanted())
  (good, want) = try hidden.max_by(((_, want)) => F64(want.wanted()) / F64(want.sold() + weeks))
  sold = want.sold().with_commas()
  "The register hid {good.name}: people came in for {want.wanted().with_commas()}, but you sold {sold}."
}

spec fn times_abandoned(meal: Meal, attempts: [Attempt]) -> Int {
  attempts.count(attempt => attempt.meal == meal and attempt.outcome is :abandoned(_))
}

// Each of these meals was abandoned that many times. They're in the cookbook's order.
data MostAbandoned { meals: List<Meal>, times: Int }

fn find_most_abandoned(attempts: [Attempt]) -> MostAbandoned? {
  claim (result is none) == every meal: Meal { times_abandoned(meal, attempts) == 0 }

  // Each meal that's named was abandoned that often, and every other one less often.
  claim if result is some(most) {
    most.meals.size > 0 and every meal: Meal {
      times = times_abandoned(meal, attempts)
      if most.meals.has(meal) { times == most.times } else { times < most.times }
    }
  }

  counts = Meal.all.map(
    meal => (meal, attempts.count(attempt => attempt.meal == meal and attempt.is_abandoned()))
  )
  (_, times) = try counts.max_by(count => count.1)
  if times == 0 { return none }
  MostAbandoned { meals: counts.filter(count => count.1 == times).map(count => count.0), times }
}

fn abandoned_sentence(attempts: [Attempt]) -> Text? {
  most = try find_most_abandoned(attempts)
  titles = listed(most.meals.map(meal => "{meal.title}"))
  times = most.times.with_noun("time", "times")
  if most.meals.size == 1 {
    return "The meal most often abandoned was {titles} ({times})."
  }

  paragraph("The meals most often abandoned were {titles} ({times} each).")
}

// The report tells only what happened, so it says nothing of a show that's still to come.
fn cooking_show_sentence(cooking_show: CookingShow, weeks: Size) -> Text? {
  claim (result is not none) == any week: Week { week <= weeks and cooking_show.is_on(week) }

  if cooking_show.news(1, weeks) is none { return none }
  "The cooking show's dish was {cooking_show.dish.title}."
}

// A finding that has nothing to tell is left out.
pub fn sentences(shop: Shop, demands: [(Good, Demand)]) -> List<Text> {
  findings: List<Text?> = [
    flattered_sentence(demands),
    hidden_sentence(demands, shop.weeks_done()),
    abandoned_sentence(shop.attempts),
    cooking_show_sentence(shop.neighborhood.cooking_show, shop.weeks_done()),
  ]
  findings.filter_map(finding => finding)
}
