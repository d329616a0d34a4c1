import ./aunt
import ./helpers { full_shelves }
import ./plan { Inches }
import ./shopping { Pick }

fn kept_full(shares: [(Good, Inches)]) -> Plan {
  var plan = full_shelves(shares)
  plan.set_figures(:kept, Good.all.map(good => (good, plan.capacity(good))))
  plan
}

// A slow shop, written from the rules. Each item on a shelf is its good and its week of delivery.
type Model {
  neighborhood: Neighborhood,
  week: Int = 0,
  items: List<(Good, Int)> = [],
  delivered: List<Good> = [],
  sold: List<Good> = [],
  weeks_sold_out: Set<(Good, Int)> = Set(),
  goodwill: List<Int> = List.filled(30, 60),
  attempts: List<Attempt> = [],
  visits: Int = 0,
  supermarket_meals: Int = 0,
}

fn Model.count(self, good: Good) -> Int { @items.count(item => item.0 == good) }

fn Model.remove_oldest(edit self, good: Good) {
  _ = @items.remove(@items.find_where(item => item.0 == good) else panic("it's on the shelf"))
}

fn Model.deliver_one(edit self, good: Good) {
  @items.push((good, @week))
  @delivered.push(good)
}

fn Model.deliver(edit self, plan: Plan) {
  for good in Good.all {
    match plan.supply(good) {
      :fixed => for _ in 0..plan.figure(good) { @deliver_one(good) }
      :kept => while @count(good) < plan.figure(good) { @deliver_one(good) }
    }

    while @count(good) > plan.inches(good) * good.per_inch { @remove_oldest(good) }
  }
}

// Fills a basket, and puts it all back if something essential is missing.
fn Model.shop(edit self, meal: Meal, refuses: [Good]) -> Outcome {
  before = @items
  var picks = List<Pick>(), missing = List<Good>()
  for need in meal.recipe() {
    acceptable = [need.first_choice] + need.substitutes.filter(good => not refuses.has(good))
    bought = acceptable.filter(good => @count(good) > 0).first()
    if bought is some(good) {
      @remove_oldest(good)
    } else if need.is_essential {
      missing.push(need.first_choice)
    }

    picks.push(Pick { wanted: need.first_choice, bought })
  }

  if not missing.is_empty() {
    @items = before
    return :abandoned(missing)
  }

  for good in picks.filter_map(pick => pick.bought) {
    @sold.push(good)
    if @count(good) == 0 { _ = @weeks_sold_out.add((good, @week)) }
  }

  :cooked(picks)
}

fn Model.visit(edit self, household: Size, meals: [Meal]) {
  @visits += 1
  for meal in meals {
    outcome = @shop(meal, @neighborhood.households[household].refuses)
    var goodwill = @goodwill[household]
    if outcome is :cooked(picks) {
      changes = picks.count(pick => pick.bought != pick.wanted)
      if changes == 0 { goodwill += 4 }
      if changes >= 2 { goodwill -= 2 }
    } else {
      goodwill -= 6
    }

    @goodwill[household] = max(20, min(goodwill, 100))
    @attempts.push(Attempt { week: @week, household, meal, outcome })
  }
}

fn Model.run_week(edit self, plan: Plan) {
  @week += 1
  @deliver(plan)
  for errand in @neighborhood.errands(@week) {
    if errand.wanderlust < @goodwill[errand.household] {
      @visit(errand.household, errand.meals)
    } else {
      @supermarket_meals += errand.meals.size
      @goodwill[errand.household] = min(@goodwill[errand.household] + 3, 100)
    }
  }

  week = @week
  @items.retain(((good, arrived)) => week - arrived + 1 < good.keeps_weeks)
}

fn expect_agreement(shop: Shop, model: Model) {
  expect shop.attempts == model.attempts
  expect shop.goodwill.map(goodwill => Int(goodwill)) == model.goodwill
  expect (shop.visits, shop.supermarket_meals) == (model.visits, model.supermarket_meals)
  for good in Good.all {
    bin = shop.stock.bin(good)
    expect bin.on_shelf() == model.count(good)
    expect bin.delivered == model.delivered.count(item => item == good)
    expect bin.sold == model.sold.count(item => item == good)
    expect shop.books_since(1).weeks_sold_out(good)
      == model.weeks_sold_out.count(week => week.0 == good)
  }
}

type Share = Int where 0 <= it <= 8
type Step = share(Good, Share) | order(Good, Share) | keep(Good, Share) | run_week

test "the shop agrees with a slow model" (seed: Int, steps: List<Step>) {
  var shop = Shop.new(seed), plan = aunt.plan_for(seed)
  var model = Model { neighborhood: Neighborhood.new(seed) }
  for step in steps.first_items(40) + [Step.run_week] {
    match step {
      :share(good, inches) => plan.share_shelf([(good, inches)]) catch :shelf_too_short(_) {}
      :order(good, count) => plan.set_figures(:fixed, [(good, min(count, plan.capacity(good)))])
      :keep(good, level) => plan.set_figures(:kept, [(good, min(level, plan.capacity(good)))])
      :run_week => {
        shop.run_week(plan)
        model.run_week(plan)
        expect_agreement(shop, model)
      }
    }
  }
}

// Generated runs are too short for goodwill to reach both of its limits, or for dry goods to spoil.
test "the shop agrees with the model for a whole year" {
  shares: List<(Good, Inches)> = Good.all.map(good => (good, 4))
  plan = each(Plan.empty(), aunt.plan_for(2), full_shelves(shares), kept_full(shares))
  var shop = Shop.new(2), model = Model { neighborhood: Neighborhood.new(2) }
  for _ in 0..52 {
    shop.run_week(plan)
    model.run_week(plan)
    expect_agreement(shop, model)
  }
}

test "the books since any week have that period's sales, and account for its deliveries" {
  plan = aunt.plan_for(2)
  var shop = Shop.new(2), openings = List<Stock>()
  for _ in 0..6 {
    openings.push(shop.stock)
    shop.run_week(plan)
  }

  for weeks_before, opening in openings {
    books = shop.books_since(weeks_before + 1)
    picks = shop.attempts
      .filter(attempt => attempt.week > weeks_before)
      .flat_map(attempt => if attempt.outcome is :cooked(basket) { basket } else { [] })
    for good in Good.all {
      expect books.sold(good) == picks.count(pick => pick.bought == good)
      expect opening.bin(good).on_shelf() + (6 - weeks_before) * plan.figure(good)
        == books.sold(good) + books.thrown_out(good) + shop.stock.bin(good).on_shelf()
    }
  }
}

test "however the shop is run, the same meals are shopped for, here or at the supermarket" {
  plan = each(Plan.empty(), aunt.plan_for(7), full_shelves(Good.all.map(good => (good, 4))))
  var shop = Shop.new(7), planned = 0
  for week in 1..=52 {
    shop.run_week(plan)
    for errand in Neighborhood.new(7).errands(week) {
      planned += errand.meals.size
      here = shop.attempts.filter(
        attempt => attempt.week == week and attempt.household == errand.household
      )
      expect here.is_empty() or here.map(attempt => attempt.meal) == errand.meals
    }
  }

  expect shop.is_year_over()
  expect shop.attempts.size + shop.supermarket_meals == planned
}

test "bare shelves drive people to the supermarket" {
  bare = Shop.after_weeks(7, Plan.empty(), 20)
  stocked = Shop.after_weeks(7, full_shelves(Good.all.map(good => (good, 4))), 20)
  expect bare.attempts.all(attempt => attempt.outcome is :abandoned(_))

  // Both shops start with the same goodwill, so this compares them once it has settled.
  expect 0
    < bare.attempts.count(attempt => attempt.week > 10)
    < stocked.attempts.count(attempt => attempt.week > 10) / 2
}

test "making do pleases less than finding everything, and giving up least of all" {
  found = Pick { wanted: :eggs, bought: :eggs }
  swapped = Pick { wanted: :butter, bought: :margarine }
  skipped = Pick { wanted: :feta, bought: none }
  expect goodwill_change(:cooked([found, found])) > goodwill_change(:cooked([found, swapped]))
  expect goodwill_change(:cooked([swapped, swapped, skipped, skipped]))
    > goodwill_change(:abandoned([:eggs]))
}
