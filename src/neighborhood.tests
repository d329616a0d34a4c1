fn Neighborhood.times_planned(self, meal: Meal, first: Week, last: Week) -> Int {
  var times = 0
  for week in first..=last {
    times += @errands(week).count(errand => errand.meals.has(meal))
  }

  times
}

test "a seed always gives the same errands" (seed: Int, week: Week) {
  expect Neighborhood.new(seed).errands(week) == Neighborhood.new(seed).errands(week)
}

test "seeds and weeks differ" {
  expect Neighborhood.new(1).households != Neighborhood.new(2).households
  expect Neighborhood.new(1).errands(1) != Neighborhood.new(1).errands(2)
}

test "each household sets out once, with a few meals that it likes" (seed: Int, week: Week) {
  neighborhood = Neighborhood.new(seed)
  cooking_show = neighborhood.cooking_show
  errands = neighborhood.errands(week)
  expect errands.map(errand => errand.household).sorted() == List.filled_by(30, at => at)
  for errand in errands {
    favorites = neighborhood.households[errand.household].favorites
    expect errand.meals.size is 2..=3 and Set.of(errand.meals).size == errand.meals.size
    expect errand.meals.all(
      meal => favorites.has(meal) or (meal == cooking_show.dish and cooking_show.is_on(week))
    )
  }
}

test "a household's refusals remove substitutes, and never a first choice" {
  household = Household { name: "Miss Quill", favorites: [], refuses: [:beef, :chicken] }
  expect household.needs(:tacos)[1]
    == Need { first_choice: :beef, substitutes: [:beans], is_essential: true }
}

test "stew is for winter" {
  var summer = 0, winter = 0
  for seed in 1..=5 {
    summer += Neighborhood.new(seed).times_planned(:stew, 14, 26)
    winter += Neighborhood.new(seed).times_planned(:stew, 40, 52)
  }

  expect winter > 2 * summer
}

test "the cooking show makes a rare dish popular, and then passes" {
  neighborhood = Neighborhood.new(each(1..=5))
  CookingShow { dish, first_week } = neighborhood.cooking_show
  during = neighborhood.times_planned(dish, first_week, first_week + 3)
  expect during > 5 * neighborhood.times_planned(dish, first_week - 4, first_week - 1)
  expect during > 5 * neighborhood.times_planned(dish, first_week + 8, first_week + 11)
}
