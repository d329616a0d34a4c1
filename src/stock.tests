// Delivered, on the shelf, sold and thrown out.
fn Stock.counts(self, good: Good) -> (Int, Int, Int, Int) {
  bin = @bin(good)
  (bin.delivered, bin.on_shelf(), bin.sold, bin.thrown_out)
}

test "a sale takes one item of one good" {
  var stock = Stock.new()
  stock.deliver(:rice, 3, week: 1, capacity: 9)
  stock.deliver(:eggs, 2, week: 1, capacity: 9)
  stock.sell(:rice)
  expect stock.counts(:rice) == (3, 2, 1, 0)
  expect stock.counts(:eggs) == (2, 2, 0, 0)
}

test "a good lasts exactly as long as it keeps" {
  good = each(Good.all)
  var stock = Stock.new()
  stock.deliver(good, 2, week: 5, capacity: 9)
  stock.throw_out_spoiled(week: 3 + good.keeps_weeks)
  expect stock.counts(good) == (2, 2, 0, 0)
  stock.throw_out_spoiled(week: 4 + good.keeps_weeks)
  expect stock.counts(good) == (2, 0, 0, 2)
}

test "the oldest item is sold first" {
  var stock = Stock.new()
  stock.deliver(:tofu, 1, week: 1, capacity: 9)
  stock.deliver(:tofu, 1, week: 2, capacity: 9)
  stock.sell(:tofu)
  stock.throw_out_spoiled(week: 2)
  expect stock.counts(:tofu) == (2, 1, 1, 0)
}

test "the oldest items make room for a delivery" {
  var stock = Stock.new()
  stock.deliver(:tofu, 3, week: 1, capacity: 4)
  stock.deliver(:tofu, 3, week: 2, capacity: 4)
  expect stock.counts(:tofu) == (6, 4, 0, 2)
  stock.throw_out_spoiled(week: 2)
  expect stock.counts(:tofu) == (6, 3, 0, 3)
}

test "a shelf that has been taken away is cleared" {
  var stock = Stock.new()
  stock.deliver(:rice, 3, week: 1, capacity: 3)
  stock.deliver(:rice, 0, week: 2, capacity: 0)
  expect stock.counts(:rice) == (3, 0, 0, 3)
}

test "a good sells out when its last item is bought, and not when that's thrown out" {
  var stock = Stock.new()
  for good in [Good.bread, Good.beef, Good.rice] {
    stock.deliver(good, 2, week: 1, capacity: 9)
    stock.sell(good)
  }

  stock.sell(:bread)
  stock.throw_out_spoiled(week: 1)
  stock.deliver(:rice, 0, week: 2, capacity: 0)
  stock.throw_out_spoiled(week: 2)
  for good in Good.all {
    expect not stock.has(good)
    expect stock.bin(good).sellouts == if good is :bread { 1 } else { 0 }
  }
}
