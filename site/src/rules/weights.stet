// Turns a blend into voting weights. They're whole numbers over a common denominator, so nothing is
// rounded unless the rules ask for whole votes, and a coalition that's exactly on the threshold is
// judged rightly.
import ./charter { Blend, Weighting }
import ./founders { Founder, max_dollars, max_hours }
import ./game { Weight, max_voters, max_weight }

// What each founder brings to a vote. Everything that's counted or shown starts from this.
pub fn of(people: [Founder], weighting: Weighting) -> List<Weight> {
  require 1 <= people.size <= max_voters
  claim never panics
  claim result.size == people.size
  spec exact = before_whole_votes(people, weighting.blend)
  claim weighting.whole_votes or result == exact
  claim if weighting.whole_votes {
    every at, votes in result { is_nearest_percent(votes, exact[at], exact.sum()) }
  }

  // Rounding never leaves the whole group without a vote.
  claim 0 < result.sum() <= max_weight

  // Founders with the same hours and dollars get the same, wherever they are in the list.
  claim every a, first in people {
    every b, second in people {
      if first.hours == second.hours and first.dollars == second.dollars { result[a] == result[b] }
    }
  }

  // Rounding puts nobody behind someone who has done no more and given no more.
  claim every a, first in people {
    every b, second in people {
      if first.hours >= second.hours and first.dollars >= second.dollars { result[a] >= result[b] }
    }
  }

  weights = before_whole_votes(people, weighting.blend)
  if not weighting.whole_votes { return weights }
  total = weights.sum()
  weights.map(weight => (200 * weight + total) / (2 * total))
}

// The exact percentage is from half a vote under `votes`, up to but not including half a vote over.
pub spec fn is_nearest_percent(votes: Int, weight: Int, total: Int) -> Bool {
  (2 * votes - 1) * total <= 200 * weight < (2 * votes + 1) * total
}

// The blend's exact weights, which are only the ones that count if whole votes aren't in use.
pub fn before_whole_votes(people: [Founder], blend: Blend) -> List<Weight> {
  require 1 <= people.size <= max_voters
  claim never panics
  claim result.size == people.size
  spec hours = counted(people.map(person => Int(person.hours)))
  spec dollars = counted(people.map(person => Int(person.dollars)))

  // Divided by the total, this is equal% ÷ people + work% × share of hours + money% × share of
  // dollars.
  claim every at, weight in result {
    weight == blended(blend, people.size, hours[at], hours.sum(), dollars[at], dollars.sum())
  }

  claim result.sum() == 100 * people.size * hours.sum() * dollars.sum()
  claim 0 < result.sum() <= max_weight

  // Nobody gets less weight than someone who has done no more and given no more.
  claim every a, first in people {
    every b, second in people {
      if first.hours >= second.hours and first.dollars >= second.dollars { result[a] >= result[b] }
    }
  }

  work = or_equal(people.map(person => Int(person.hours)))
  money = or_equal(people.map(person => Int(person.dollars)))
  (all_work, all_money) = (work.sum(), money.sum())
  prove 1 <= all_work <= max_voters * max_hours
  prove 1 <= all_money <= max_voters * max_dollars
  var weights = List<Weight>()
  for at in 0..people.size {
    invariant weights.size == at
    invariant every done, weight in weights {
      weight == blended(blend, people.size, work[done], all_work, money[done], all_money)
    }

    invariant weights.sum()
      == at * blend.equal * all_work * all_money + people.size * (
        blend.work * work[..at].sum() * all_money + blend.money * money[..at].sum() * all_work
      )

    prove 0 <= work[at] <= max_hours and 0 <= money[at] <= max_dollars
    for_being_here = blend.equal * all_work * all_money
    for_work = blend.work * work[at] * all_money * people.size
    for_money = blend.money * money[at] * all_work * people.size
    weights.push(for_being_here + for_work + for_money)
  }

  prove every a in 0..people.size {
    every b in 0..people.size {
      if work[a] >= work[b] and money[a] >= money[b] { weights[a] >= weights[b] }
    }
  } by {
    giving_more_never_costs(
      blend,
      people.size,
      work[a],
      work[b],
      all_work,
      money[a],
      money[b],
      all_money,
    )
  }

  weights
}

// If nobody has contributed anything, then everyone has contributed the same.
fn or_equal(amounts: [Int]) -> List<Int> {
  claim result == counted(amounts)

  if amounts.all(amount => amount == 0) { amounts.map(_ => 1) } else { amounts.list() }
}

pub spec fn counted(amounts: [Int]) -> List<Int> {
  if every amount in amounts { amount == 0 } { amounts.map(_ => 1) } else { amounts }
}

pub spec fn blended(
  blend: Blend,
  people: Int,
  hours: Int,
  all_hours: Int,
  dollars: Int,
  all_dollars: Int,
) -> Int {
  blend.equal * all_hours * all_dollars
    + people * (blend.work * hours * all_dollars + blend.money * dollars * all_hours)
}

proof fn giving_more_never_costs(
  blend: Blend,
  people: Int,
  more_hours: Int,
  hours: Int,
  all_hours: Int,
  more_dollars: Int,
  dollars: Int,
  all_dollars: Int,
) {
  require people >= 0,
    all_hours >= 0,
    all_dollars >= 0,
    more_hours >= hours,
    more_dollars >= dollars
  claim blended(blend, people, more_hours, all_hours, more_dollars, all_dollars)
    >= blended(blend, people, hours, all_hours, dollars, all_dollars)
}
