// The player's decisions: how the shelf is shared out, and what's ordered each week.
import ./goods { Good, good_count }

pub const shelf_inches = 96

pub type Inches = Int where 0 <= it <= shelf_inches

data Slot { inches: Inches = 0, order: Size = 0 }

pub type Plan { slots: [Slot; good_count] }
  // No more shelf is shared out than there is.
  claim @slots.sum(slot => slot.inches) <= shelf_inches

pub type Refusal = shelf_too_short(by_inches: Int) | order_too_large(Good, capacity: Int)

pub fn Plan.empty() -> Plan { Plan { slots: [Slot {}; good_count] } }

pub fn Plan.inches(self, good: Good) -> Inches { @slots[Int(good)].inches }

pub fn Plan.order(self, good: Good) -> Size { @slots[Int(good)].order }

// How many items fit on this good's share of the shelf.
pub fn Plan.capacity(self, good: Good) -> Size { @inches(good) * good.per_inch }

pub fn Plan.free_inches(self) -> Int { shelf_inches - @slots.sum(slot => slot.inches) }

// The shares change together, so one good can take the space that another gives up. An order that
// no longer fits is cut to what does.
pub fn Plan.share_shelf(edit self, shares: [(Good, Inches)]) {
  claim if fails { identical(self, old self) }

  var slots = @slots
  for (good, inches) in shares {
    slots[Int(good)] = Slot { inches, order: min(@order(good), inches * good.per_inch) }
  }

  excess = slots.sum(slot => slot.inches) - shelf_inches
  if excess > 0 { fail Refusal.shelf_too_short(excess) }
  @slots = slots
}

pub fn Plan.set_orders(edit self, orders: [(Good, Size)]) {
  claim if fails { identical(self, old self) }

  for (good, count) in orders {
    if count > @capacity(good) { fail Refusal.order_too_large(good, @capacity(good)) }
  }

  for (good, count) in orders { @slots[Int(good)].order = count }
}

// Aunt Vera went by the register for thirty years. It told her that people love margarine, ketchup
// and cabbage, and that nobody here has ever bought a tortilla.
table inherited_slot(good: Good) -> Slot {
  :bread     => Slot { inches: 8, order: 14 }
  :pasta     => Slot { inches: 7, order: 12 }
  :rice      => Slot { inches: 4, order: 7 }
  :potatoes  => Slot { inches: 5, order: 6 }
  :eggs      => Slot { inches: 7, order: 11 }
  :butter    => Slot { inches: 1, order: 3 }
  :margarine => Slot { inches: 6, order: 8 }
  :cheddar   => Slot { inches: 6, order: 16 }
  :beef      => Slot { inches: 4, order: 7 }
  :chicken   => Slot { inches: 7, order: 12 }
  :beans     => Slot { inches: 8, order: 14 }
  :tomatoes  => Slot { inches: 3, order: 6 }
  :ketchup   => Slot { inches: 10, order: 12 }
  :onions    => Slot { inches: 8, order: 20 }
  :cabbage   => Slot { inches: 12, order: 11 }
  :tortillas or :noodles or :feta or :tofu or :spinach => Slot {}
}

pub fn Plan.inherited() -> Plan {
  var plan = Plan.empty()
  {
    plan.share_shelf(Good.all.map(good => (good, inherited_slot(good).inches)))
    plan.set_orders(Good.all.map(good => (good, inherited_slot(good).order)))
  } catch _ {
    panic("Aunt Vera's plan fits the shelf")
  }

  plan
}
