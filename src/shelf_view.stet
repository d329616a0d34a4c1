// Shows the shelf, what the next delivery will do to it, and why a change to it is refused.
import ./goods { Good }
import ./plan { Plan, Refusal, shelf_inches }
import ./prose { columns, dollars, listed, paragraph }
import ./stock { Stock }

pub fn whole_shelf(plan: Plan, stock: Stock) -> Text {
  var rows: List<List<Text>> = [
    ["Good", "Cost", "Price", "Keeps", "Per inch", "Inches", "Holds", "On shelf", "Order"],
  ]
  for good in Good.all {
    rows.push([
      good.name,
      dollars(good.cost),
      dollars(good.price),
      "{good.keeps_weeks} wk",
      "{good.per_inch}",
      "{plan.inches(good)}",
      "{plan.capacity(good)}",
      "{stock.bin(good).on_shelf()}",
      "{plan.order(good, stock)}",
    ])
  }

  if not plan.kept_goods().is_empty() {
    rows[0].push("Level")
    for at, good in Good.all {
      rows[at + 1].push(if plan.supply(good) is :kept { "{plan.figure(good)}" } else { "-" })
    }
  }

  ([columns(rows), free_space(plan)] + overflow_warning(plan, stock, Good.all)).join("\n")
}

// Confirms a change to these goods.
pub fn changes(plan: Plan, stock: Stock, goods: [Good]) -> Text {
  lines = goods.map(good => describe_slot(plan, stock, good))
  (lines + [free_space(plan)] + overflow_warning(plan, stock, goods)).join("\n")
}

fn describe_slot(plan: Plan, stock: Stock, good: Good) -> Text {
  if plan.inches(good) == 0 { return "{good.name}: no shelf, and none on order." }
  order = match plan.supply(good) {
    :kept => "kept at {plan.figure(good)}. The next van brings {plan.order(good, stock)}"
    :fixed if plan.figure(good) == 0 => "none on order yet"
    :fixed => "{plan.figure(good)} a week on order"
  }

  "{good.name}: {plan.inches(good).with_noun("inch", "inches")}, room for {plan.capacity(good)}, {order}."
}

fn free_space(plan: Plan) -> Text { "Free shelf: {plan.free_inches()} of {shelf_inches} inches." }

// Returns one paragraph, or none if everything will fit.
fn overflow_warning(plan: Plan, stock: Stock, goods: [Good]) -> List<Text> {
  var excesses = List<Text>()
  for good in goods {
    excess = stock.bin(good).on_shelf() + plan.order(good, stock) - plan.capacity(good)
    if excess > 0 { excesses.push("{excess} {good.name}") }
  }

  if excesses.is_empty() { return [] }
  [paragraph("To make room when the van comes, you'll throw out {listed(excesses)}.")]
}

pub fn explain_refusal(refusal: Refusal) -> Text {
  match refusal {
    :shelf_too_short(inches) =>
      "That's {inches.with_noun("inch", "inches")} more than you have. Take some from another good."
    :figure_too_large(good, capacity) =>
      "There's room for {capacity} {good.name}. Give it more shelf before you order more."
  }
}
