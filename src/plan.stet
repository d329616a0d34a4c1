// The player's decisions: how the shelf is shared out, and what's ordered each week.
import ./goods { Good, good_count }

pub const shelf_inches = 96

pub type Inches = Int where 0 <= it <= shelf_inches

data Slot { inches: Inches = 0, order: Size = 0 }

pub type Plan { slots: [Slot; good_count] }
  // No more shelf is shared out than there is.
  claim @slots.sum(slot => slot.inches) <= shelf_inches

  // No order is larger than its shelf holds.
  claim every good: Good {
    @slots[Int(good)].order <= @slots[Int(good)].inches * good.per_inch
  }

pub type Refusal = shelf_too_short(by_inches: Int) | order_too_large(Good, capacity: Int)

pub fn Plan.empty() -> Plan { Plan { slots: [Slot {}; good_count] } }

pub fn Plan.inches(self, good: Good) -> Inches { @slots[Int(good)].inches }

pub fn Plan.order(self, good: Good) -> Size { @slots[Int(good)].order }

// How many items fit on this good's share of the shelf.
pub fn Plan.capacity(self, good: Good) -> Size { @inches(good) * good.per_inch }

pub fn Plan.free_inches(self) -> Int { shelf_inches - @slots.sum(slot => slot.inches) }

// The shares change together, so one good can take the space that another gives up. An order that
// no longer fits is cut to what does.
pub fn Plan.share_shelf(edit self, shares: [(Good, Inches)]) {
  claim if fails { identical(self, old self) }

  // Each good that's named gets its share, and the others keep their shares and their orders.
  claim if succeeds {
    every good: Good {
      if shares.any(share => share.0 == good) {
        shares.has((good, @inches(good)))
          and @order(good) == min((old self).order(good), @capacity(good))
      } else {
        @slots[Int(good)] == (old @slots)[Int(good)]
      }
    }
  }

  var slots = @slots
  for (good, inches) in shares {
    slots[Int(good)] = Slot { inches, order: min(@order(good), inches * good.per_inch) }
  }

  excess = slots.sum(slot => slot.inches) - shelf_inches
  if excess > 0 { fail Refusal.shelf_too_short(excess) }
  @slots = slots
}

pub fn Plan.set_orders(edit self, orders: [(Good, Size)]) {
  claim if fails { identical(self, old self) }
  claim fails == orders.any(order => order.1 > (old self).capacity(order.0))

  // Each good that's named gets its order, and nothing else changes.
  claim if succeeds {
    every good: Good {
      @inches(good) == (old self).inches(good)
        and if orders.any(order => order.0 == good) {
          orders.has((good, @order(good)))
        } else {
          @order(good) == (old self).order(good)
        }
    }
  }

  for (good, count) in orders {
    if count > @capacity(good) { fail Refusal.order_too_large(good, @capacity(good)) }
  }

  for (good, count) in orders { @slots[Int(good)].order = count }
}
