import ./aunt
import ./plan { Inches }
import ./shopping { Pick }

fn full_shelves(shares: [(Good, Inches)]) -> Plan {
  var plan = Plan.empty()
  plan.share_shelf(shares)
  plan.set_orders(Good.all.map(good => (good, plan.capacity(good))))
  plan
}

// A slow shop, written from the rules. Each item on a shelf is its good and its week of delivery.
type Model { items: List<(Good, Int)> = [], delivered: List<Good> = [], sold: List<Good> = [] }

fn Model.count(self, good: Good) -> Int { @items.count(item => item.0 == good) }

fn Model.remove_oldest(edit self, good: Good) {
  _ = @items.remove(@items.find_where(item => item.0 == good) else panic("it's on the shelf"))
}

fn Model.deliver(edit self, plan: Plan, week: Int) {
  for good in Good.all {
    for _ in 0..plan.order(good) {
      @items.push((good, week))
      @delivered.push(good)
    }

    while @count(good) > plan.inches(good) * good.per_inch { @remove_oldest(good) }
  }
}

// Fills a basket, and puts it all back if something essential is missing. Returns none then.
fn Model.shop(edit self, meal: Meal, refuses: [Good]) -> List<Pick>? {
  before = @items
  var picks = List<Pick>()
  for need in meal.recipe() {
    acceptable = [need.first_choice] + need.substitutes.filter(good => not refuses.has(good))
    bought = acceptable.filter(good => @count(good) > 0).first()
    if bought is some(good) {
      @remove_oldest(good)
    } else if need.is_essential {
      @items = before
      return none
    }

    picks.push(Pick { wanted: need.first_choice, bought })
  }

  @sold.append(picks.filter_map(pick => pick.bought))
  picks
}

type Share = Int where 0 <= it <= 8
type Step = share(Good, Share) | order(Good, Share) | run_week

test "the shop agrees with a slow model" (seed: Int, steps: List<Step>) {
  var shop = Shop.new(seed), plan = aunt.plan_for(seed), model = Model {}
  for step in steps.first_items(40) + [Step.run_week] {
    match step {
      :share(good, inches) => plan.share_shelf([(good, inches)]) catch :shelf_too_short(_) {}
      :order(good, count) => plan.set_orders([(good, min(count, plan.capacity(good)))])
      :run_week => {
        shop.run_week(plan)
        week = shop.weeks_done()
        model.deliver(plan, week)
        for attempt in shop.attempts.filter(attempt => attempt.week == week) {
          refuses = shop.neighborhood.households[attempt.household].refuses
          match model.shop(attempt.meal, refuses) {
            some(picks) => expect attempt.outcome == :cooked(picks)
            none => expect attempt.outcome is :abandoned(_)
          }
        }

        model.items.retain(((good, arrived)) => week - arrived + 1 < good.keeps_weeks)
        for good in Good.all {
          bin = shop.stock.bin(good)
          expect bin.on_shelf() == model.count(good)
          expect bin.delivered == model.delivered.count(item => item == good)
          expect bin.sold == model.sold.count(item => item == good)
        }
      }
    }
  }
}

test "however the shop is run, the same meals are shopped for, here or at the supermarket" {
  plan = each(Plan.empty(), aunt.plan_for(7), full_shelves(Good.all.map(good => (good, 4))))
  var shop = Shop.new(7), planned = 0
  for week in 1..=52 {
    shop.run_week(plan)
    for errand in Neighborhood.new(7).errands(week) {
      planned += errand.meals.size
      here = shop.attempts.filter(
        attempt => attempt.week == week and attempt.household == errand.household
      )
      expect here.is_empty() or here.map(attempt => attempt.meal) == errand.meals
    }
  }

  expect shop.is_year_over()
  expect shop.attempts.size + shop.supermarket_meals == planned
}

test "bare shelves drive people to the supermarket" {
  var bare = Shop.new(7), stocked = Shop.new(7)
  for _ in 0..20 {
    bare.run_week(Plan.empty())
    stocked.run_week(full_shelves(Good.all.map(good => (good, 4))))
  }

  expect bare.attempts.all(attempt => attempt.outcome is :abandoned(_))

  // Both shops start with the same goodwill, so this compares them once it has settled.
  expect 0
    < bare.attempts.count(attempt => attempt.week > 10)
    < stocked.attempts.count(attempt => attempt.week > 10) / 2
}

test "making do pleases less than finding everything, and giving up least of all" {
  found = Pick { wanted: :eggs, bought: :eggs }
  swapped = Pick { wanted: :butter, bought: :margarine }
  skipped = Pick { wanted: :feta, bought: none }
  expect goodwill_change(:cooked([found, found])) > goodwill_change(:cooked([found, swapped]))
  expect goodwill_change(:cooked([swapped, swapped, skipped, skipped]))
    > goodwill_change(:abandoned([:eggs]))
}
