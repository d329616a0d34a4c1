// The shop's year, which starts in spring.

pub const weeks_in_year = 52

pub type Week = Int where 1 <= it <= weeks_in_year
pub type Season = spring | summer | autumn | winter

pub table season_of(week: Week) -> Season {
  1..=13  => :spring
  14..=26 => :summer
  27..=39 => :autumn
  else    => :winter
}
