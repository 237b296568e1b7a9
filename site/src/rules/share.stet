// A part of a whole, as the page shows it.
import ./game { Weight }

// In hundredths of a percent. It's rounded to a tenth of a percent, except that a sliver is never
// rounded to nothing, and nor is nearly all rounded to all.
pub type Share = Int where 0 <= it <= whole

pub const whole = 10_000
const sliver = 5

pub fn of(part: Weight, total: Weight) -> Share {
  require part <= total
  claim result == rounded(part, total)
  claim (result == 0) == (part == 0)
  claim (result == whole) == (0 < part == total)

  // It's never out by more than a twentieth of a percent.
  claim (result - 5) * total <= part * whole <= (result + 5) * total

  if part == 0 { return 0 }
  if part == total { return whole }
  tenths = (1000 * part + total / 2) / total
  (10 * tenths).clamp(sliver, whole - sliver)
}

pub spec fn rounded(part: Int, total: Int) -> Int {
  if part <= 0 or total <= 0 { return 0 }
  if part >= total { return whole }
  min(max(10 * ((1000 * part + total / 2) / total), sliver), whole - sliver)
}

pub proof fn rounding_keeps_order(less: Int, more: Int, total: Int) {
  require less <= more
  claim rounded(less, total) <= rounded(more, total)
}

pub table text(amount: Share) -> Text {
  0           => "0%"
  1..=9       => "<0.1%"
  9991..=9999 => ">99.9%"
  10_000      => "100%"
  else        => "{amount / 100}.{amount / 10 % 10}%"
}

// From 0 to 100, for a drawing.
pub fn percent(amount: Share) -> F64 { F64(amount) / 100.0 }

expect [(0, 0), (1, 3), (2, 3), (1, 2), (7, 7)].map(((part, total)) => text(of(part, total)))
  == ["0%", "33.3%", "66.7%", "50.0%", "100%"]

expect text(of(1, 2001)) == "<0.1%" and text(of(1, 2000)) == "0.1%"
expect text(of(game.max_weight - 1, game.max_weight)) == ">99.9%"
