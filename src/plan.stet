// The player's decisions: each good's share of the shelf, and its figure, which is either a fixed
// weekly order or a level that the good is kept at.
import ./goods { Good, good_count }
import ./stock { Stock }

pub const shelf_inches = 96

pub type Inches = Int where 0 <= it <= shelf_inches

// Whether a good's figure is a fixed order, or a level that the van tops it up to.
pub type Supply = fixed | kept

// `chosen_figure` may be more than now fits, so that the figure can come back with its shelf.
data Slot { inches: Inches = 0, supply: Supply = :fixed, chosen_figure: Size = 0 }

pub type Plan { slots: [Slot; good_count] }
  // No more shelf is shared out than there is.
  claim @slots.sum(slot => slot.inches) <= shelf_inches

pub type Refusal = shelf_too_short(by_inches: Int) | figure_too_large(Good, capacity: Int)

pub fn Plan.empty() -> Plan { Plan { slots: [Slot {}; good_count] } }

pub fn Plan.inches(self, good: Good) -> Inches { @slots[Int(good)].inches }

pub fn Plan.supply(self, good: Good) -> Supply { @slots[Int(good)].supply }

pub fn Plan.chosen_figure(self, good: Good) -> Size { @slots[Int(good)].chosen_figure }

// The good's fixed order or its level, which is as much of the chosen figure as fits.
pub fn Plan.figure(self, good: Good) -> Size {
  // No figure is larger than its shelf holds.
  claim result <= @inches(good) * good.per_inch

  min(@chosen_figure(good), @capacity(good))
}

// What the next van brings, when `leftovers` is what's on the shelves.
pub fn Plan.order(self, good: Good, leftovers: Stock) -> Size {
  // No order is larger than its shelf holds.
  claim result <= @inches(good) * good.per_inch

  // A fixed order arrives whatever is left.
  claim if @supply(good) is :fixed { result == @figure(good) }

  match @supply(good) {
    :fixed => @figure(good)
    :kept => max(@figure(good) - leftovers.bin(good).on_shelf(), 0)
  }
}

// In the shelf's order.
pub fn Plan.kept_goods(self) -> List<Good> { Good.all.filter(good => @supply(good) is :kept) }

// How many items fit on this good's share of the shelf.
pub fn Plan.capacity(self, good: Good) -> Size { @inches(good) * good.per_inch }

pub fn Plan.free_inches(self) -> Int { shelf_inches - @slots.sum(slot => slot.inches) }

// Each good that's named has its share, and as much of its chosen figure as fits. Nothing else has
// changed.
pub spec fn Plan.has_applied_shares(self, shares: [(Good, Inches)], earlier: Plan) -> Bool {
  every good: Good {
    if shares.any(share => share.0 == good) {
      shares.has((good, @inches(good)))
        and @supply(good) == earlier.supply(good)
        and @chosen_figure(good) == earlier.chosen_figure(good)
        and @figure(good) == min(earlier.chosen_figure(good), @capacity(good))
    } else {
      @slots[Int(good)] == earlier.slots[Int(good)]
    }
  }
}

// The shares change together, so one good can take the space that another gives up.
pub fn Plan.share_shelf(edit self, shares: [(Good, Inches)]) {
  claim if fails { identical(self, old self) }
  claim if succeeds { @has_applied_shares(shares, old self) }

  var slots = @slots
  for (good, inches) in shares { slots[Int(good)].inches = inches }

  excess = slots.sum(slot => slot.inches) - shelf_inches
  if excess > 0 { fail Refusal.shelf_too_short(excess) }
  @slots = slots
}

// Each good has the chosen figure that it had, and is kept only if it was.
pub spec fn Plan.has_same_chosen_figures(self, earlier: Plan) -> Bool {
  every good: Good {
    @supply(good) == earlier.supply(good) and @chosen_figure(good) == earlier.chosen_figure(good)
  }
}

// Sharing out the shelf changes no chosen figure, so it leaves no trace once the shares are put
// back.
pub proof fn putting_back_leaves_no_trace(plan: Plan, earlier: Plan) {
  require plan.has_same_chosen_figures(earlier)
  require every good: Good { plan.inches(good) == earlier.inches(good) }
  claim identical(plan, earlier)
}

// Each good that's named has that supply and its figure, which is now its chosen one. Nothing else
// has changed.
pub spec fn Plan.has_applied_figures(
  self,
  supply: Supply,
  figures: [(Good, Size)],
  earlier: Plan,
) -> Bool {
  every good: Good {
    if figures.any(figure => figure.0 == good) {
      figures.has((good, @figure(good)))
        and @chosen_figure(good) == @figure(good)
        and @supply(good) == supply
        and @inches(good) == earlier.inches(good)
    } else {
      @slots[Int(good)] == earlier.slots[Int(good)]
    }
  }
}

// Gives these goods fixed orders or levels, as `supply` says. If one doesn't fit, none is set.
pub fn Plan.set_figures(edit self, supply: Supply, figures: [(Good, Size)]) {
  claim if fails { identical(self, old self) }
  claim fails == figures.any(figure => figure.1 > (old self).capacity(figure.0))
  claim if succeeds { @has_applied_figures(supply, figures, old self) }

  for (good, count) in figures {
    if count > @capacity(good) { fail Refusal.figure_too_large(good, @capacity(good)) }
  }

  for (good, count) in figures {
    @slots[Int(good)].supply = supply
    @slots[Int(good)].chosen_figure = count
  }
}

// No share, supply or figure has changed, and each figure has become the chosen one.
pub spec fn Plan.has_made_cuts_final(self, earlier: Plan) -> Bool {
  every good: Good {
    @inches(good) == earlier.inches(good)
      and @supply(good) == earlier.supply(good)
      and @figure(good) == earlier.figure(good)
      and @chosen_figure(good) == earlier.figure(good)
  }
}

// Opening again changes the plan no further, so single opens follow the plan that a long one does.
pub proof fn cuts_are_made_final_once(twice: Plan, once: Plan, earlier: Plan) {
  require once.has_made_cuts_final(earlier), twice.has_made_cuts_final(once)
  claim identical(twice, once)
}

// After this, a figure that was cut to fit no longer comes back with its shelf.
pub fn Plan.make_cuts_final(edit self) {
  claim @has_made_cuts_final(old self)

  for good in Good.all { @slots[Int(good)].chosen_figure = @figure(good) }
}
