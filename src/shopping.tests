import ./meals { Meal }

fn one_of_each(goods: [Good]) -> Stock {
  var stock = Stock.new()
  for good in goods { stock.deliver(good, 1, week: 1, capacity: 9) }
  stock
}

fn sold(stock: Stock) -> List<Good> { Good.all.filter(good => stock.bin(good).sold > 0) }

test "a first choice is bought even when a substitute is there" {
  var stock = one_of_each([:bread, :cheddar, :butter, :margarine])
  _ = shop_for(Meal.grilled_cheese.recipe(), edit stock)
  expect sold(stock) == [:bread, :butter, :cheddar]
}

test "the best substitute is bought, and a missing extra is done without" {
  var stock = one_of_each([:tortillas, :beans, :chicken, :ketchup])
  expect shop_for(Meal.tacos.recipe(), edit stock) == :cooked([
    Pick { wanted: :tortillas, bought: :tortillas },
    Pick { wanted: :beef, bought: :chicken },
    Pick { wanted: :tomatoes, bought: :ketchup },
    Pick { wanted: :cheddar, bought: none },
  ])
  expect sold(stock) == [:tortillas, :chicken, :ketchup]
}

test "nothing is bought when an essential is missing, wherever it is in the recipe" {
  missing = each(Good.beef, Good.potatoes, Good.onions)
  goods: List<Good> = [:beef, :potatoes, :onions, :cabbage]
  var stock = one_of_each(goods.filter(good => good != missing))
  expect shop_for(Meal.stew.recipe(), edit stock) == :abandoned([missing])
  expect sold(stock) == []
}

test "the last item goes to whoever comes first" {
  var stock = one_of_each([:tofu, :rice, :rice])
  expect shop_for(Meal.mapo_tofu.recipe(), edit stock) is :cooked(_)
  expect shop_for(Meal.mapo_tofu.recipe(), edit stock) == :abandoned([:tofu])
  expect stock.has(:rice)
}

test "what's said to be missing is essential, and wasn't there" (goods: List<Good>, meal: Meal) {
  var stock = one_of_each(goods)
  if shop_for(meal.recipe(), edit stock) is :abandoned(missing) {
    for need in meal.recipe() {
      is_there = goods.any(good => good == need.first_choice or need.substitutes.has(good))
      expect missing.has(need.first_choice) == (need.is_essential and not is_there)
    }
  }
}
