// The player's decisions: how the shelf is shared out, and what's ordered each week.
import ./goods { Good, good_count }

pub const shelf_inches = 96

pub type Inches = Int where 0 <= it <= shelf_inches

// `chosen_figure` may be more than now fits, so that the figure can come back with its shelf.
data Slot { inches: Inches = 0, chosen_figure: Size = 0 }

pub type Plan { slots: [Slot; good_count] }
  // No more shelf is shared out than there is.
  claim @slots.sum(slot => slot.inches) <= shelf_inches

pub type Refusal = shelf_too_short(by_inches: Int) | order_too_large(Good, capacity: Int)

pub fn Plan.empty() -> Plan { Plan { slots: [Slot {}; good_count] } }

pub fn Plan.inches(self, good: Good) -> Inches { @slots[Int(good)].inches }

pub fn Plan.chosen_figure(self, good: Good) -> Size { @slots[Int(good)].chosen_figure }

// As much of the chosen figure as fits on the shelf.
pub fn Plan.figure(self, good: Good) -> Size {
  // No figure is larger than its shelf holds.
  claim result <= @inches(good) * good.per_inch

  min(@chosen_figure(good), @capacity(good))
}

// How many items fit on this good's share of the shelf.
pub fn Plan.capacity(self, good: Good) -> Size { @inches(good) * good.per_inch }

pub fn Plan.free_inches(self) -> Int { shelf_inches - @slots.sum(slot => slot.inches) }

// Each good that's named has its share, and as much of its chosen figure as fits. Nothing else has
// changed.
pub spec fn Plan.has_applied_shares(self, shares: [(Good, Inches)], earlier: Plan) -> Bool {
  every good: Good {
    if shares.any(share => share.0 == good) {
      shares.has((good, @inches(good)))
        and @chosen_figure(good) == earlier.chosen_figure(good)
        and @figure(good) == min(earlier.chosen_figure(good), @capacity(good))
    } else {
      @slots[Int(good)] == earlier.slots[Int(good)]
    }
  }
}

// The shares change together, so one good can take the space that another gives up.
pub fn Plan.share_shelf(edit self, shares: [(Good, Inches)]) {
  claim if fails { identical(self, old self) }
  claim if succeeds { @has_applied_shares(shares, old self) }

  var slots = @slots
  for (good, inches) in shares { slots[Int(good)].inches = inches }

  excess = slots.sum(slot => slot.inches) - shelf_inches
  if excess > 0 { fail Refusal.shelf_too_short(excess) }
  @slots = slots
}

pub spec fn Plan.has_same_chosen_figures(self, earlier: Plan) -> Bool {
  every good: Good { @chosen_figure(good) == earlier.chosen_figure(good) }
}

// Sharing out the shelf changes no chosen figure, so it leaves no trace once the shares are put
// back.
pub proof fn putting_back_leaves_no_trace(plan: Plan, earlier: Plan) {
  require plan.has_same_chosen_figures(earlier)
  require every good: Good { plan.inches(good) == earlier.inches(good) }
  claim identical(plan, earlier)
}

// Each good that's named has its figure, which is now its chosen one. Nothing else has changed.
pub spec fn Plan.has_applied_orders(self, orders: [(Good, Size)], earlier: Plan) -> Bool {
  every good: Good {
    @inches(good) == earlier.inches(good)
      and if orders.any(order => order.0 == good) {
        orders.has((good, @figure(good))) and @chosen_figure(good) == @figure(good)
      } else {
        @figure(good) == earlier.figure(good)
          and @chosen_figure(good) == earlier.chosen_figure(good)
      }
  }
}

pub fn Plan.set_orders(edit self, orders: [(Good, Size)]) {
  claim if fails { identical(self, old self) }
  claim fails == orders.any(order => order.1 > (old self).capacity(order.0))
  claim if succeeds { @has_applied_orders(orders, old self) }

  for (good, count) in orders {
    if count > @capacity(good) { fail Refusal.order_too_large(good, @capacity(good)) }
  }

  for (good, count) in orders { @slots[Int(good)].chosen_figure = count }
}

// No share or figure has changed, and each figure has become the chosen one.
pub spec fn Plan.has_made_cuts_final(self, earlier: Plan) -> Bool {
  every good: Good {
    @inches(good) == earlier.inches(good)
      and @figure(good) == earlier.figure(good)
      and @chosen_figure(good) == earlier.figure(good)
  }
}

// After this, a figure that was cut to fit no longer comes back with its shelf.
pub fn Plan.make_cuts_final(edit self) {
  claim @has_made_cuts_final(old self)

  for good in Good.all { @slots[Int(good)].chosen_figure = @figure(good) }
}
