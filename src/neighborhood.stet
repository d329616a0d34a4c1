// Who lives nearby, and what they have in mind each week. All of it comes from the seed, and
// nothing that the player does can change it.
import random
import ./calendar { Season, Week, season_of }
import ./cooking_show { CookingShow }
import ./goods { Good }
import ./meals { Meal, Need, share_no_good }

const names: List<Text> = [
  "Mrs. Abara", "Mr. Bianchi", "Dr. Chaudhry", "Ms. Delgado", "Mr. Eriksen", "Mrs. Fontaine",
  "Mr. Gallagher", "Ms. Haddad", "Mrs. Ito", "Mr. Jankowski", "Ms. Kim", "Mr. Lindqvist",
  "Mrs. Mbeki", "Ms. Nguyen", "Mr. Okafor", "Mrs. Petrov", "Miss Quill", "Mr. Rosen",
  "Dr. Santos", "Mrs. Tanaka", "Mr. Usman", "Ms. Vargas", "Mrs. Whitlock", "Mr. Xu",
  "Ms. Yilmaz", "Mr. Zielinski", "Captain Marsh", "Nurse Adeyemi", "Professor Lund", "Judge Ortiz",
]

pub const household_count = names.size

const favorites_per_household = 5
const refusal_chance = 0.2

// `refuses` has the goods that this household never accepts as a substitute.
pub data Household { name: Text, favorites: List<Meal>, refuses: List<Good> }

// The meal's recipe, with only the substitutes that this household accepts.
pub fn Household.needs(self, meal: Meal) -> List<Need> {
  claim share_no_good(result)
  claim every need in result {
    every good in need.substitutes { not @refuses.has(good) }
  }

  // Nothing else about the recipe changes.
  claim result.size == meal.recipe().size and every at, need in meal.recipe() {
    result[at].first_choice == need.first_choice
      and result[at].is_essential == need.is_essential
      and every good: Good {
        result[at].substitutes.has(good) == (need.substitutes.has(good) and not @refuses.has(good))
      }
  }

  meal.recipe().map(need => Need {
    ..need,
    substitutes: need.substitutes.filter(good => not @refuses.has(good)),
  })
}

// One household's meals for a week. `wanderlust`, from 0 to 99, is how tempted they are to go to
// the supermarket this time.
pub data Errand { household: Size, meals: List<Meal>, wanderlust: Int }

pub type Neighborhood {
  pub readonly seed: Int,
  pub readonly households: List<Household>,
  pub readonly cooking_show: CookingShow,
}

// Draws different meals, each with a chance in proportion to its weight.
fn draw_meals(edit rng: random.Rng, count: Size, weight: fn(Meal) -> F64) -> List<Meal> {
  var weights = Meal.all.map(weight), drawn = List<Meal>()
  for _ in 0..count {
    at = rng.weighted(weights) else panic("there are more meals to choose from than are drawn")
    drawn.push(Meal.all[at])
    weights[at] = 0.0
  }

  drawn
}

pub fn Neighborhood.new(seed: Int) -> Neighborhood {
  var rng = random.stream(seed, 0)

  // Each neighborhood has a few dishes that nearly everyone cooks, and many that few do.
  var ranking = Meal.all.map(meal => meal)
  rng.shuffle(edit ranking)
  var popularity = List.filled(ranking.size, 0.0)
  for rank, meal in ranking { popularity[Int(meal)] = 0.75.powi(rank) }

  var households = List<Household>()
  for name in names {
    favorites = draw_meals(edit rng, favorites_per_household, meal => popularity[Int(meal)])
    refuses = Good.all.filter(_ => rng.chance(refusal_chance))
    households.push(Household { name, favorites, refuses })
  }

  cooking_show = CookingShow { dish: ranking[ranking.size - 1], first_week: rng.between(16, 40) }
  Neighborhood { seed, households, cooking_show }
}

fn seasonal_appeal(meal: Meal, season: Season) -> F64 {
  match meal.season {
    none => 3.0
    some(best) => if best == season { 12.0 } else { 1.0 }
  }
}

fn Neighborhood.appeal(self, meal: Meal, household: Household, week: Week) -> F64 {
  if meal == @cooking_show.dish and @cooking_show.is_on(week) { return 8.0 }
  if household.favorites.has(meal) { seasonal_appeal(meal, season_of(week)) } else { 0.0 }
}

// Every household's errand for the week, in the order in which they set out.
pub fn Neighborhood.errands(self, week: Week) -> List<Errand> {
  // Each household sets out exactly once.
  claim result.size == @households.size and result.all_distinct(errand => errand.household)
  claim every errand in result { errand.household < @households.size }

  var rng = random.stream(@seed, week), errands = List<Errand>()
  for at, household in @households {
    invariant errands.size == at
      and every earlier, errand in errands { errand.household == earlier }

    count = rng.between(2, 3)
    meals = draw_meals(edit rng, count, meal => @appeal(meal, household, week))
    errands.push(Errand { household: at, meals, wanderlust: rng.below(100) })
  }

  rng.shuffle(edit errands)
  errands
}
