// The shop's accounts. They're worked out from the stock alone, so they can't give away what anyone
// came in for.
import ./goods { Good, Usd }
import ./stock { Stock }

const weekly_rent: Usd = 90

// A run of whole weeks, and the stock at each end of it.
pub data Period { first_week: Int, last_week: Int, before: Stock, after: Stock }

pub fn Period.weeks(self) -> Int { @last_week - @first_week + 1 }

pub fn Period.delivered(self, good: Good) -> Int {
  @after.bin(good).delivered - @before.bin(good).delivered
}

pub fn Period.sold(self, good: Good) -> Int { @after.bin(good).sold - @before.bin(good).sold }

pub fn Period.thrown_out(self, good: Good) -> Int {
  @after.bin(good).thrown_out - @before.bin(good).thrown_out
}

// The van comes once a week, so a good can't sell out twice in one.
pub fn Period.weeks_sold_out(self, good: Good) -> Int {
  @after.bin(good).sellouts - @before.bin(good).sellouts
}

pub fn Period.takings(self) -> Usd { Good.all.sum(good => good.price * @sold(good)) }

pub fn Period.cost_of_sales(self) -> Usd { Good.all.sum(good => good.cost * @sold(good)) }

pub fn Period.waste(self) -> Usd { Good.all.sum(good => good.cost * @thrown_out(good)) }

pub fn Period.rent(self) -> Usd { weekly_rent * @weeks() }

// What's still on the shelf is worth what it cost, so it's neither a gain nor a loss.
pub fn Period.profit(self) -> Usd { @takings() - @cost_of_sales() - @waste() - @rent() }
