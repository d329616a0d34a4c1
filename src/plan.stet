// The player's decisions: how the shelf is shared out, and what's ordered each week.
import ./goods { Good, good_count }

pub const shelf_inches = 96

pub type Inches = Int where 0 <= it <= shelf_inches

data Slot { inches: Inches = 0, order: Size = 0 }

pub type Plan { slots: [Slot; good_count] }
  // No more shelf is shared out than there is.
  claim @slots.sum(slot => slot.inches) <= shelf_inches

  // No order is larger than its shelf holds.
  claim every good: Good {
    @slots[Int(good)].order <= @slots[Int(good)].inches * good.per_inch
  }

pub type Refusal = shelf_too_short(by_inches: Int) | order_too_large(Good, capacity: Int)

pub fn Plan.empty() -> Plan { Plan { slots: [Slot {}; good_count] } }

pub fn Plan.inches(self, good: Good) -> Inches { @slots[Int(good)].inches }

pub fn Plan.order(self, good: Good) -> Size { @slots[Int(good)].order }

// How many items fit on this good's share of the shelf.
pub fn Plan.capacity(self, good: Good) -> Size { @inches(good) * good.per_inch }

pub fn Plan.free_inches(self) -> Int { shelf_inches - @slots.sum(slot => slot.inches) }

// Each good that's named has its share, and the others have kept their shares and their orders.
pub spec fn Plan.has_applied_shares(self, shares: [(Good, Inches)], earlier: Plan) -> Bool {
  every good: Good {
    if shares.any(share => share.0 == good) {
      shares.has((good, @inches(good)))
        and @order(good) == min(earlier.order(good), @capacity(good))
    } else {
      @slots[Int(good)] == earlier.slots[Int(good)]
    }
  }
}

// The shares change together, so one good can take the space that another gives up. An order that
// no longer fits is cut to what does.
pub fn Plan.share_shelf(edit self, shares: [(Good, Inches)]) {
  claim if fails { identical(self, old self) }
  claim if succeeds { @has_applied_shares(shares, old self) }

  var slots = @slots
  for (good, inches) in shares {
    slots[Int(good)] = Slot { inches, order: min(@order(good), inches * good.per_inch) }
  }

  excess = slots.sum(slot => slot.inches) - shelf_inches
  if excess > 0 { fail Refusal.shelf_too_short(excess) }
  @slots = slots
}

// Each good that's named has its order, and nothing else has changed.
pub spec fn Plan.has_applied_orders(self, orders: [(Good, Size)], earlier: Plan) -> Bool {
  every good: Good {
    @inches(good) == earlier.inches(good)
      and if orders.any(order => order.0 == good) {
        orders.has((good, @order(good)))
      } else {
        @order(good) == earlier.order(good)
      }
  }
}

pub fn Plan.set_orders(edit self, orders: [(Good, Size)]) {
  claim if fails { identical(self, old self) }
  claim fails == orders.any(order => order.1 > (old self).capacity(order.0))
  claim if succeeds { @has_applied_orders(orders, old self) }

  for (good, count) in orders {
    if count > @capacity(good) { fail Refusal.order_too_large(good, @capacity(good)) }
  }

  for (good, count) in orders { @slots[Int(good)].order = count }
}
