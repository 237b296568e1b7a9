import ./founders { Dollars, Hours, max_dollars, max_hours }
import ./share

fn shares(gifts: [(Hours, Dollars)], blend: Blend) -> List<Text> {
  weights = of(gifts.map(((hours, dollars)) => Founder { name: "", hours, dollars }), blend)
  weights.map(weight => share.text(share.of(weight, weights.sum())))
}

const mixed = Blend { equal: 20, work: 50, money: 30 }

test "each part of the blend is handed out in proportion" {
  // The first has 20% × 1/2 + 50% × 3/4 + 30% × 1/10.
  expect shares([(30, 100), (10, 900)], mixed) == ["50.5%", "49.5%"]
}

test "a part that nobody has earned is shared equally" {
  expect shares([(30, 0), (10, 0)], mixed) == ["62.5%", "37.5%"]
  expect shares([(0, 0), (0, 0)], mixed) == ["50.0%", "50.0%"]
}

test "the largest contributions that can be entered fit" {
  expect shares(List.filled(14, (Hours(max_hours), Dollars(max_dollars))), mixed)
    == List.filled(14, "7.1%")
}
