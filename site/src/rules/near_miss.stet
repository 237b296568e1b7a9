// A vote whose weight rounds to the same figure as the majority's line, without being on it.
import ./charter { Majority, reaches }
import ./game { Weight }
import ./share

pub type Side = under | over

// Which side of the line the weight is on, or none if its rounded figure already tells.
pub fn side(majority: Majority, weight: Weight, total: Weight) -> Side? {
  require weight <= total, total > 0
  spec top = line(majority).0
  spec bottom = line(majority).1
  spec figure = share.rounded(weight, total)
  spec lines_figure = share.rounded(top, bottom)
  claim (result is some(:under)) == (figure == lines_figure and weight * bottom < top * total)
  claim (result is some(:over)) == (figure == lines_figure and weight * bottom > top * total)

  // Whoever compares what they're shown with what's needed comes to the true verdict.
  claim reaches(majority, weight, total) == match result {
    some(found) => found == :over
    none => figure > lines_figure or (figure == lines_figure and majority != :more_than_half)
  }

  beyond = 300 * weight - majority.strictness() * total
  if beyond == 0 or share.of(weight, total) != share.of(majority.strictness(), 300) { return none }
  if beyond < 0 { Side.under } else { Side.over }
}

// Half, two thirds or the percentage, as the top and the bottom of a fraction.
pub spec fn line(majority: Majority) -> (Int, Int) {
  match majority {
    :more_than_half => (1, 2)
    :two_thirds => (2, 3)
    :at_least(percent) => (percent, 100)
  }
}
