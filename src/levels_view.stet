// Shows how the kept goods' levels are working.
import ./books { Period }
import ./plan { Plan }
import ./prose { columns }

// Returns none if no good is kept.
pub fn kept_goods(plan: Plan, period: Period) -> Text? {
  goods = plan.kept_goods()
  if goods.is_empty() { return none }

  var rows: List<List<Text>> = [
    ["Kept", "Level", "Delivered", "Sold", "Thrown out", "Weeks sold out"],
  ]
  for good in goods {
    rows.push([
      good.name,
      "{plan.figure(good)}",
      "{period.delivered(good)}",
      "{period.sold(good)}",
      "{period.thrown_out(good)}",
      "{period.weeks_sold_out(good)}",
    ])
  }

  columns(rows)
}
