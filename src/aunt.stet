// The plan that the player inherits.
import ./goods { Good }
import ./plan { Inches, Plan }
import ./shop { Shop }

// Aunt Vera went by the register for thirty years. It told her that people love margarine, ketchup
// and cabbage, and that nobody here has ever bought a tortilla.
table shelf_share(good: Good) -> Inches {
  :bread     => 8
  :pasta     => 7
  :rice      => 4
  :potatoes  => 5
  :eggs      => 7
  :butter    => 1
  :margarine => 6
  :cheddar   => 6
  :beef      => 4
  :chicken   => 7
  :beans     => 8
  :tomatoes  => 3
  :ketchup   => 10
  :onions    => 8
  :cabbage   => 12
  :tortillas or :noodles or :feta or :tofu or :spinach => 0
}

const weeks_watched = 13

// She orders what an average spring week sells when her shelves are full, so at first the register
// seems to say that she has it about right.
pub fn plan_for(seed: Int) -> Plan {
  var plan = Plan.empty()
  {
    plan.share_shelf(Good.all.map(good => (good, shelf_share(good))))
    plan.set_figures(:fixed, Good.all.map(good => (good, plan.capacity(good))))
    shop = Shop.after_weeks(seed, plan, weeks_watched)
    orders = Good.all.map(good => (good, Size(shop.stock.bin(good).sold.ceil_div(weeks_watched))))
    plan.set_figures(:fixed, orders)
  } catch _ {
    panic("her shares fit the shelf, and a week can't sell more than they hold")
  }

  plan
}

test "she uses the whole shelf" (seed: Int) { expect plan_for(seed).free_inches() == 0 }

test "she wastes little in spring" {
  seed = each(1..=10)
  books = Shop.after_weeks(seed, plan_for(seed), 13).books_since(1)
  expect books.waste() * 4 < books.cost_of_sales()
}
