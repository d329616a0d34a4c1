import ./stock { Stock }

test "the tape shows one period's sales, waste and profit" {
  var stock = Stock.new()
  stock.deliver(:rice, 9, week: 1, capacity: 9)
  stock.sell(:rice)
  before = copy stock

  stock.deliver(:beef, 3, week: 2, capacity: 9)
  stock.deliver(:eggs, 1, week: 2, capacity: 9)
  for good in [Good.rice, Good.beef, Good.beef, Good.eggs] { stock.sell(good) }
  stock.throw_out_spoiled(week: 3)

  expect tape(Period { first_week: 2, last_week: 3, before, after: stock }) == """
    THE REGISTER, weeks 2 to 3
      beef  2  $13.00        eggs  1   $3.20
      rice  1   $2.20
    Thrown out: 1 beef.
    Takings $18.40, less goods $9.30, waste $3.40 and rent $180.00.
    Profit: -$174.30
    """
}

test "an empty shop still pays rent" {
  expect tape(Period { first_week: 1, last_week: 1, before: Stock.new(), after: Stock.new() })
    == """
      THE REGISTER, week 1
      Nothing sold.
      Nothing was thrown out.
      Takings $0.00, less goods $0.00, waste $0.00 and rent $90.00.
      Profit: -$90.00
      """
}

test "only the period's own waste is listed, largest first" {
  var stock = Stock.new()
  stock.deliver(:bread, 5, week: 1, capacity: 9)
  stock.throw_out_spoiled(week: 1)
  before = copy stock

  stock.deliver(:bread, 1, week: 2, capacity: 9)
  stock.deliver(:beef, 2, week: 2, capacity: 9)
  stock.throw_out_spoiled(week: 2)
  expect waste(Period { first_week: 2, last_week: 2, before, after: stock })
    == "Thrown out: 2 beef and 1 bread."
}
