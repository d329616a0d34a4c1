// Shows what sold, and nothing about why.
import ./books { Period }
import ./goods { Good }
import ./prose { columns, dollars, listed, paragraph }

pub const no_tape_yet = "The register is empty. Open the shop first."

// The goods that sold, best sellers first, in two columns.
fn sales(period: Period) -> Text {
  sellers = Good.all.filter(good => period.sold(good) > 0).sorted_by(good => -period.sold(good))
  if sellers.is_empty() { return "Nothing sold." }

  lines = columns(sellers.map(good => sales_row(period, good))).lines().map(line => "{line}")
  height = lines.size.ceil_div(2)
  var rows = lines[..height].map(left => "  {left}")
  for at, right in lines[height..] { rows[at].add("        {right}") }
  rows.join("\n")
}

fn sales_row(period: Period, good: Good) -> List<Text> {
  [good.name, "{period.sold(good)}", dollars(good.price * period.sold(good))]
}

fn waste(period: Period) -> Text {
  wasted =
    Good.all.filter(good => period.thrown_out(good) > 0).sorted_by(good => -period.thrown_out(good))
  if wasted.is_empty() { return "Nothing was thrown out." }
  paragraph("Thrown out: {listed(wasted.map(good => "{period.thrown_out(good)} {good.name}"))}.")
}

pub fn tape(period: Period) -> Text {
  weeks = if period.first_week == period.last_week {
    "week {period.last_week}"
  } else {
    "weeks {period.first_week} to {period.last_week}"
  }

  costs = "goods {dollars(period.cost_of_sales())}, waste {dollars(period.waste())} and rent {dollars(period.rent())}"
  """
    THE REGISTER, {weeks}
    {sales(period)}
    {waste(period)}
    Takings {dollars(period.takings())}, less {costs}.
    Profit: {dollars(period.profit())}
    """
}
