test "the shelf can be filled to the last inch, and no further" {
  var plan = Plan.empty()
  plan.share_shelf([(:rice, 90), (:tofu, 6)])
  expect plan.share_shelf([(:feta, 2)]) fails :shelf_too_short(2)
  expect plan.inches(:feta) == 0
}

test "one good can take what another gives up, in either order" {
  var plan = Plan.empty()
  plan.share_shelf([(:rice, 96)])
  plan.share_shelf([(:tofu, 6), (:rice, 90)])
  expect (plan.inches(:tofu), plan.inches(:rice)) == (6, 90)
}

test "an order has to fit its shelf, or none of the orders change" {
  var plan = Plan.empty()
  plan.share_shelf([(:rice, 2), (:eggs, 2)])
  plan.set_orders([(:rice, 6)])
  expect plan.set_orders([(:rice, 1), (:eggs, 5)]) fails :order_too_large(:eggs, 4)
  expect (plan.figure(:rice), plan.figure(:eggs)) == (6, 0)
}

test "an order is cut when its shelf shrinks, and grows back as far as what was chosen" {
  var plan = Plan.empty()
  plan.share_shelf([(:rice, 4)])
  plan.set_orders([(:rice, 10)])
  for (inches, order) in [(2, 6), (0, 0), (3, 9), (4, 10), (96, 10)] {
    plan.share_shelf([(:rice, Inches(inches))])
    expect plan.figure(:rice) == order
  }
}

test "an order doesn't grow back once its cut is final" {
  var plan = Plan.empty()
  plan.share_shelf([(:rice, 4)])
  plan.set_orders([(:rice, 10)])
  plan.share_shelf([(:rice, 2)])
  plan.make_cuts_final()
  expect plan.figure(:rice) == 6
  plan.share_shelf([(:rice, 4)])
  expect plan.figure(:rice) == 6
}
