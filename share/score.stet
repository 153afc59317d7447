// How a group of answers went.
pub data Score { right: Int = 0, missed: Int = 0 }

pub fn Score.total(self) -> Int { @right + @missed }
pub fn Score.percent_right(self) -> Int? { percent(@right, @total()) }

// This and `percent_right` always add up to 100.
pub fn Score.percent_missed(self) -> Int? { 100 - try @percent_right() }

// Rounds to the nearest whole number, and returns none if there's nothing to take a share of.
pub fn percent(part: Int, whole: Int) -> Int? {
  if whole <= 0 { return none }
  (200 * part + whole) / (2 * whole)
}

expect percent(1, 3) == 33 and percent(2, 3) == 67 and percent(1, 8) == 13
expect percent(0, 0) is none
expect Score { right: 7, missed: 1 }.percent_missed() == 12
