// Two simple players, to check that the game rewards what it's about.
import ./aunt
import ./chat { Notebook }
import ./demand
import ./goods { Good, Usd }
import ./plan { Inches, Plan }
import ./shop { Shop }

const weeks_per_turn = 2

// Shares the shelf in proportion to the weekly demand that's expected, and orders that much.
fn plan_for_demand(expected: [F64], shop: Shop) -> Plan {
  var inches = List.filled(Good.all.size, 0)
  for _ in 0..96 {
    tightest = Good.all.max_by(
      good => expected[Int(good)] / (F64(inches[Int(good)] * good.per_inch) + 1.0)
    ) else panic("there are goods")
    inches[Int(tightest)] += 1
  }

  var plan = Plan.empty()
  plan.share_shelf(Good.all.map(good => (good, Inches(inches[Int(good)]))))
  for good in Good.all {
    wanted = expected[Int(good)].round().to_int() else panic("it's a small number")

    // Leftovers, beyond half a week's worth, are used up over the turn.
    order =
      wanted - (shop.stock.bin(good).on_shelf() - wanted / 2).clamp(0, wanted) / weeks_per_turn
    plan.set_figures(:fixed, [(good, min(order, plan.capacity(good)))])
  }

  plan
}

// Expects a little more than has sold lately, so that a good that sells out can grow.
fn play_by_the_register(seed: Int) -> Shop {
  var shop = Shop.new(seed), plan = aunt.plan_for(seed)
  while not shop.is_year_over() {
    for _ in 0..weeks_per_turn { shop.run_week(plan) }
    books = shop.books_since(max(shop.weeks_done() - 3, 1))
    weeks = F64(books.last_week - books.first_week + 1)
    plan = plan_for_demand(Good.all.map(good => 1.15 * F64(books.sold(good)) / weeks), shop)
  }

  shop
}

// Chats for an hour a week, and expects what people lately said that they came in for.
fn play_by_listening(seed: Int) -> (Shop, Usd) {
  var shop = Shop.new(seed), plan = aunt.plan_for(seed), notebook = Notebook.new()
  while not shop.is_year_over() {
    earlier_visits = shop.visits
    for _ in 0..weeks_per_turn {
      shop.run_week(plan)
      _ = notebook.chat(shop)
    }

    stories = notebook.stories.last_items(24)
    heard = stories.flat_map(story => story.attempts)
    scale = F64(shop.visits - earlier_visits) / F64(weeks_per_turn * stories.size)
    plan = plan_for_demand(
      Good.all.map(good => scale * F64(demand.demand_for(good, heard).wanted())),
      shop,
    )
  }

  (shop, notebook.wages())
}

fn profit(shop: Shop) -> Usd { shop.books_since(1).profit() }

test "listening earns far more than following the register, or doing nothing" {
  seed = each(1..=6)
  (listener, wages) = play_by_listening(seed)
  earned = profit(listener) - wages
  expect earned > profit(play_by_the_register(seed)) + 4000
  expect earned > profit(Shop.after_weeks(seed, aunt.plan_for(seed), 52)) + 4000
}
