import ./founders { Dollars, Hours, max_dollars, max_hours }
import ./share

fn shares(gifts: [(Hours, Dollars)], blend: Blend) -> List<Text> {
  weights =
    before_whole_votes(gifts.map(((hours, dollars)) => Founder { name: "", hours, dollars }), blend)
  weights.map(weight => share.text(share.of(weight, weights.sum())))
}

const mixed = Blend { equal: 20, work: 50, money: 30 }

test "each part of the blend is handed out in proportion" {
  // The first has 20% × 1/2 + 50% × 3/4 + 30% × 1/10.
  expect shares([(30, 100), (10, 900)], mixed) == ["50.5%", "49.5%"]
}

test "a part that nobody has earned is shared equally" {
  expect shares([(30, 0), (10, 0)], mixed) == ["62.5%", "37.5%"]
  expect shares([(0, 0), (0, 0)], mixed) == ["50.0%", "50.0%"]
}

test "the largest contributions that can be entered fit" {
  expect shares(List.filled(14, (Hours(max_hours), Dollars(max_dollars))), mixed)
    == List.filled(14, "7.1%")
}

fn votes_by_money(gifts: [Dollars]) -> List<Weight> {
  people = gifts.map(dollars => Founder { name: "", hours: 0, dollars })
  of(people, Weighting { blend: Blend { equal: 0, work: 0, money: 100 }, whole_votes: true })
}

test "whole votes are rounded one by one, and needn't total 100" {
  expect votes_by_money([400, 300, 200, 100]) == [40, 30, 20, 10]
  expect votes_by_money([0, 0, 0]) == [33, 33, 33]
  expect votes_by_money([392, 344, 250, 10, 4]) == [39, 34, 25, 1, 0]
  expect votes_by_money([7]) == [100]
}

test "half a vote is rounded up, and anything less is rounded down" {
  expect votes_by_money(List.filled(8, Dollars(0))) == List.filled(8, Weight(13))
  expect votes_by_money([5000, 995_000]) == [1, 100]

  // The first of these is shown as 0.5%.
  expect votes_by_money([5000, 995_001]) == [0, 100]
}

test "whole votes are rounded once, after the blend's parts are added up" {
  // The first has 10% + 12.5% + 7.5%, which would come to 31 if each part were rounded.
  people = [(1, 1), (3, 3)].map(((hours, dollars)) => Founder { name: "", hours, dollars })
  expect of(people, Weighting { blend: mixed, whole_votes: true }) == [30, 70]
}
