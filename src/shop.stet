// Runs the shop a week at a time, and remembers everything that happened in it.
import ./books { Period }
import ./calendar { Week, weeks_in_year }
import ./goods { Good }
import ./meals { Meal }
import ./neighborhood { Errand, Neighborhood, household_count }
import ./plan { Plan }
import ./shopping { Outcome, shop_for }
import ./stock { Stock }

// The chance, in percent, that a household comes here and not to the supermarket. Even the most
// disappointed look in now and then.
pub type Goodwill = Int where 20 <= it <= 100

const starting_goodwill = 60
const forgiveness_per_week_away = 3

// One meal that a household came in to shop for.
pub data Attempt { week: Week, household: Size, meal: Meal, outcome: Outcome }

pub type Shop {
  pub readonly neighborhood: Neighborhood,
  pub readonly stock: Stock,
  pub readonly goodwill: List<Goodwill>,  // by household
  pub readonly attempts: List<Attempt> = [],
  pub readonly supermarket_meals: Int = 0,
  pub readonly visits: Int = 0,
  closing_stocks: List<Stock> = [],
}
  // Every sale was for a meal that somebody went on to cook.
  claim every good: Good {
    @stock.bin(good).sold == @attempts.sum(attempt => attempt.outcome.count_bought(good))
  }

pub fn Shop.new(seed: Int) -> Shop {
  Shop {
    neighborhood: Neighborhood.new(seed),
    stock: Stock.new(),
    goodwill: List.filled(household_count, starting_goodwill),
  }
}

pub fn Shop.weeks_done(self) -> Size { @closing_stocks.size }

pub fn Shop.is_year_over(self) -> Bool { @weeks_done() >= weeks_in_year }

// The stock as it stood when that week ended. Week 0 is before the first delivery.
fn Shop.stock_after(self, week: Size) -> Stock {
  require week <= @weeks_done()

  if week == 0 { Stock.new() } else { @closing_stocks[week - 1] }
}

// The books from the start of that week until now.
pub fn Shop.books_since(self, first_week: Int) -> Period {
  require 1 <= first_week <= @weeks_done()

  Period {
    first_week,
    last_week: @weeks_done(),
    before: @stock_after(first_week - 1),
    after: @stock,
  }
}

// Nobody complains, but they remember.
fn goodwill_change(outcome: Outcome) -> Int {
  match outcome {
    :abandoned(_) => -6
    :cooked(picks) => match picks.count(pick => pick.bought != pick.wanted) {
      0 => 4
      1 => 0
      else => -2
    }
  }
}

fn Shop.change_goodwill(edit self, household: Size, change: Int) {
  @goodwill[household] = (@goodwill[household] + change).clamp(20, 100)
}

fn Shop.serve(edit self, errand: Errand, week: Week) {
  household = errand.household
  if errand.wanderlust >= @goodwill[household] {
    @supermarket_meals += errand.meals.size
    @change_goodwill(household, forgiveness_per_week_away)
    return
  }

  @visits += 1
  for meal in errand.meals {
    outcome = shop_for(@neighborhood.households[household].needs(meal), edit @stock)
    change = goodwill_change(outcome)
    @attempts.push(Attempt { week, household, meal, outcome })
    @change_goodwill(household, change)
  }
}

fn unload_van(edit stock: Stock, plan: Plan, week: Week) {
  // The whole order arrives, and no shelf is left holding more than fits on it.
  claim every good: Good {
    stock.bin(good).delivered == (old stock).bin(good).delivered + plan.order(good)
      and stock.bin(good).on_shelf() <= plan.capacity(good)
      and stock.bin(good).sold == (old stock).bin(good).sold
  }

  for good in Good.all {
    stock.deliver(good, plan.order(good), week, plan.capacity(good))
  }
}

// The van comes, then the customers, and then whatever has spoiled is thrown out.
pub fn Shop.run_week(edit self, plan: Plan) {
  require not @is_year_over()
  claim every good: Good { @stock.bin(good).on_shelf() <= plan.capacity(good) }

  week: Week = @weeks_done() + 1
  unload_van(edit @stock, plan, week)
  for errand in @neighborhood.errands(week) { @serve(errand, week) }
  @stock.throw_out_spoiled(week)
  @closing_stocks.push(@stock)
}

// The shop after a whole year with one plan.
pub fn Shop.after_a_year(seed: Int, plan: Plan) -> Shop {
  var shop = Shop.new(seed)
  while not shop.is_year_over() { shop.run_week(plan) }
  shop
}
