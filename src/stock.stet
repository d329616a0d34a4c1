// The goods in the shop, and the count of everything that has come and gone.
import ./goods { Good, good_count }

// The stock of one good. `sell_by` has an entry for each item on the shelf, oldest first: the last
// week in which it can be sold.
pub type Bin {
  sell_by: List<Int> = [],
  pub readonly delivered: Int = 0,
  pub readonly sold: Int = 0,
  pub readonly thrown_out: Int = 0,
  pub readonly sellouts: Int = 0,  // how often a customer bought the last one
}
  // Every item delivered is on the shelf, sold or thrown out.
  claim @delivered == @sell_by.size + @sold + @thrown_out
  claim @sold >= 0 and @thrown_out >= 0

pub fn Bin.on_shelf(self) -> Size { @sell_by.size }

// There's no back room, so the oldest items are thrown out until the rest fit.
fn Bin.deliver(edit self, count: Size, sell_by: Int, capacity: Size) {
  claim @delivered == old @delivered + count and @sold == old @sold
  claim @on_shelf() == min(old @on_shelf() + count, capacity)

  @sell_by.grow_by(count, sell_by)
  @delivered += count

  excess = @sell_by.size - capacity
  if excess > 0 {
    @sell_by.remove_range(0, excess)
    @thrown_out += excess
  }
}

fn Bin.sell_oldest(edit self) {
  require @on_shelf() > 0

  _ = @sell_by.remove(0)
  @sold += 1
  if @sell_by.is_empty() { @sellouts += 1 }
}

fn Bin.throw_out_spoiled(edit self, week: Int) {
  claim @sell_by == (old @sell_by).filter(last_week => last_week > week)
  claim @delivered == old @delivered and @sold == old @sold

  before = @sell_by.size
  @sell_by.retain(last_week => last_week > week)
  @thrown_out += before - @sell_by.size
}

pub type Stock { bins: [Bin; good_count] }

pub fn Stock.new() -> Stock { Stock { bins: [Bin {}; good_count] } }

pub fn Stock.bin(self, good: Good) -> read Bin { @bins[Int(good)] }

pub fn Stock.has(self, good: Good) -> Bool {
  // The claims about shopping rely on this, so it's tied to the counts.
  claim result == (@bin(good).delivered > @bin(good).sold + @bin(good).thrown_out)

  @bin(good).on_shelf() > 0
}

// Each good that was in stock then, and isn't now, has sold out once more. No other good has.
pub spec fn Stock.has_counted_sellouts_since(self, earlier: Stock) -> Bool {
  every good: Good {
    @bin(good).sellouts
      == earlier.bin(good).sellouts + (if earlier.has(good) and not @has(good) { 1 } else { 0 })
  }
}

pub fn Stock.deliver(edit self, good: Good, count: Size, week: Int, capacity: Size) {
  @bins[Int(good)].deliver(count, sell_by: week + good.keeps_weeks - 1, capacity)
}

pub fn Stock.sell(edit self, good: Good) {
  // Nothing is sold from an empty shelf.
  proved require @has(good)
  claim every other: Good {
    @bin(other).sold == (old self).bin(other).sold + (if other == good { 1 } else { 0 })
      and @bin(other).delivered == (old self).bin(other).delivered
      and @bin(other).thrown_out == (old self).bin(other).thrown_out
  }

  claim @has_counted_sellouts_since(old self)

  @bins[Int(good)].sell_oldest()
}

// Throws out whatever can't be sold after this week.
pub fn Stock.throw_out_spoiled(edit self, week: Int) {
  claim every good: Good {
    @bin(good).on_shelf() <= (old self).bin(good).on_shelf()
      and @bin(good).delivered == (old self).bin(good).delivered
      and @bin(good).sold == (old self).bin(good).sold
      and @bin(good).sellouts == (old self).bin(good).sellouts
  }

  for edit bin in @bins { bin.throw_out_spoiled(week) }
}
