// What the wholesaler offers.

pub type Usd = Decimal(2)

// `per_inch` items fit on an inch of shelf, stacked and several deep. An item can be sold for
// `keeps_weeks` weeks, counting the week in which it's delivered.
pub table Good | cost: Usd | price: Usd | per_inch: Size | keeps_weeks: Size {
  bread        | 1.20      | 2.60       | 2              | 1
  tortillas    | 1.10      | 2.60       | 3              | 3
  pasta        | 0.70      | 1.50       | 3              | 40
  noodles      | 0.90      | 2.20       | 3              | 20
  rice         | 1.00      | 2.20       | 3              | 40
  potatoes     | 1.00      | 2.20       | 2              | 4
  eggs         | 1.50      | 3.20       | 2              | 3
  butter       | 1.70      | 3.60       | 4              | 4
  margarine    | 0.80      | 1.60       | 4              | 12
  cheddar      | 1.80      | 3.60       | 4              | 4
  feta         | 1.90      | 4.20       | 4              | 3
  beef         | 3.40      | 6.50       | 2              | 1
  chicken      | 2.80      | 5.50       | 2              | 1
  tofu         | 1.30      | 3.20       | 3              | 2
  beans        | 0.60      | 1.30       | 4              | 40
  tomatoes     | 1.20      | 2.90       | 2              | 1
  ketchup      | 1.00      | 1.90       | 3              | 30
  onions       | 0.50      | 1.30       | 4              | 4
  spinach      | 1.10      | 2.70       | 2              | 1
  cabbage      | 0.70      | 1.50       | 2              | 3
}

pub const good_count = Good.all.size

expect Good.all.all(good => good.cost < good.price and good.per_inch > 0 and good.keeps_weeks > 0)
