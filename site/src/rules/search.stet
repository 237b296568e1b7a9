// Looks for the nearest rules that meet the requirements in every line-up.
import ./assembly
import ./banzhaf
import ./blocs
import ./charter { Blend, Majority, Rules, Weighting, majorities, steps_to }
import ./founders { Roster }
import ./game { Game, Heads, Voter }
import ./line_ups {
  LineUps, Weighed, always_meet, game_at, games_are_true, is_weighing, line_ups_decide,
}
import ./power
import ./requirements { Requirements, are_met }

part proofs/search

// The parts of the rules that have to stay as they are.
pub data Kept { blend: Bool = false, majority: Bool = false, head_count: Bool = false }

// All that an answer depends on.
pub data Question { roster: Roster, present: Rules, required: Requirements, kept: Kept }

pub spec fn tries_blend(asked: Question, blend: Blend) -> Bool {
  blend == asked.present.blend
    or (not asked.kept.blend and blend.equal % 5 == 0 and blend.work % 5 == 0)
}

pub spec fn tries_majority(asked: Question, majority: Majority) -> Bool {
  majority == asked.present.majority or not asked.kept.majority
}

pub spec fn tries_head_count(asked: Question, count: Heads) -> Bool {
  count == asked.present.head_count or (not asked.kept.head_count and count <= asked.roster.size)
}

// The rules are among those to try, and meet the requirements however the switches are set. Whether
// to use whole votes is never the search's choice.
pub spec fn would_do(asked: Question, rules: Rules) -> Bool {
  rules.whole_votes == asked.present.whole_votes
    and tries_blend(asked, rules.blend)
    and tries_majority(asked, rules.majority)
    and tries_head_count(asked, rules.head_count)
    and always_meet(asked.roster, rules, asked.required)
}

// Whether `a` is nearer than `b` or wins the tie, or else is the very same.
pub spec fn is_as_near(a: Rules, b: Rules, present: Rules) -> Bool {
  (own, other) = (changes(a, present), changes(b, present))
  if own.0 != other.0 { return own.0 < other.0 }
  if own.1 != other.1 { return own.1 < other.1 }
  if own.2 != other.2 { return own.2 < other.2 }
  if a.blend.equal != b.blend.equal { return a.blend.equal > b.blend.equal }
  if a.blend.work != b.blend.work { return a.blend.work > b.blend.work }
  if steps_to(a.majority) != steps_to(b.majority) {
    return steps_to(a.majority) < steps_to(b.majority)
  }

  a.head_count <= b.head_count
}

// How far the blend, the majority and the head count have each moved.
pub spec fn changes(to: Rules, from: Rules) -> (Int, Int, Int) {
  (now, was) = (to.blend, from.blend)
  (
    (now.equal - was.equal).abs() + (now.work - was.work).abs() + (now.money - was.money).abs(),
    (steps_to(to.majority) - steps_to(from.majority)).abs(),
    (to.head_count - from.head_count).abs(),
  )
}

// The answer is at least as near as these rules, if they would do.
pub spec fn is_no_further(answer: Rules?, asked: Question, rules: Rules) -> Bool {
  not would_do(asked, rules) or (answer is some(found) and is_as_near(found, rules, asked.present))
}

pub fn nearest(asked: Question) -> Rules? {
  // What's suggested can be relied on, and nothing nearer is missed.
  claim if result is some(found) { would_do(asked, found) }
  claim every rules: Rules { is_no_further(result, asked, rules) }

  line_ups = LineUps(asked.roster)

  // Someone always has at least an equal share of the power. A search for less would be the
  // slowest.
  for line_up in line_ups.all {
    if asked.required.is_out_of_reach(line_up.groups.size) {
      prove every rules: Rules { not always_meet(asked.roster, rules, asked.required) } by {
        too_few_voters(asked.roster, rules, asked.required, line_up.together, line_up.groups.size)
      }

      return none
    }
  }

  (all_majorities, head_counts) = (asked.majorities(), asked.head_counts())

  // The line-ups with the most blocs are the quickest to count.
  var order = List.filled_by(line_ups.all.size, at => Size(at)).reversed()
  var best: Rules? = none
  blends = asked.blends()
  for b, blend in blends {
    invariant lists_all(order, line_ups.all.size)
    invariant every rules: Rules {
      if blends[..b].has(rules.blend) { is_no_further(best, asked, rules) }
    }

    weighed = line_ups.weigh(Weighting { ..asked.present.weighting(), blend })
    for m, majority in all_majorities {
      invariant every rules: Rules {
        is_done = rules.blend == blend and all_majorities[..m].has(rules.majority)
        if is_done or blends[..b].has(rules.blend) { is_no_further(best, asked, rules) }
      }

      spec earlier = best
      for h, head_count in head_counts {
        invariant if best is some(found) { would_do(asked, found) }
        invariant every rules: Rules {
          is_done = rules.blend == blend
            and rules.majority == majority
            and head_counts[..h].has(rules.head_count)
          if is_done or is_no_further(earlier, asked, rules) { is_no_further(best, asked, rules) }
        }

        tried = Rules { ..asked.present, blend, majority, head_count }
        if is_nearer(tried, best, asked)
            and meets_in_all(line_ups, weighed, tried, asked.required, edit order) {
          best = tried
        }
      }
    }
  }

  best
}

fn is_nearer(tried: Rules, best: Rules?, asked: Question) -> Bool {
  claim is_no_further(if result { tried } else { best }, asked, tried)
  claim every rules: Rules {
    if result and is_no_further(best, asked, rules) { is_no_further(tried, asked, rules) }
  }

  found = best else return true
  outranks(tried, found, asked.present)
}

fn outranks(a: Rules, b: Rules, present: Rules) -> Bool {
  claim if result { is_as_near(a, b, present) } else { is_as_near(b, a, present) }

  rank(a, present) < rank(b, present)
}

// Nearer rules have a lower rank. The last four numbers settle ties.
fn rank(rules: Rules, present: Rules) -> (Int, Int, Int, Int, Int, Int, Int) {
  (
    blend_change(rules.blend, present.blend),
    steps_between(rules.majority, present.majority),
    (Int(rules.head_count) - present.head_count).abs(),
    -rules.blend.equal,
    -rules.blend.work,
    rules.majority.strictness(),
    rules.head_count,
  )
}

fn blend_change(a: Blend, b: Blend) -> Int {
  (a.equal - b.equal).abs() + (a.work - b.work).abs() + (a.money - b.money).abs()
}

fn steps_between(a: Majority, b: Majority) -> Int { (Int(a.position()) - b.position()).abs() }

// Each part's choices come nearest first, so that few need counting once an answer has been found.
fn Question.blends(self) -> List<Blend> {
  claim every blend: Blend { result.has(blend) == tries_blend(self, blend) }

  var blends: List<Blend> = [@present.blend]
  if @kept.blend { return blends }

  // These count in steps of 5%.
  for equal in 0..21 {
    for work in 0..21 - equal {
      invariant every blend: Blend {
        is_done = blend.equal < 5 * equal or (blend.equal == 5 * equal and blend.work < 5 * work)
        blends.has(blend) == (blend == @present.blend or (tries_blend(self, blend) and is_done))
      }

      blends.push(Blend { equal: 5 * equal, work: 5 * work, money: 100 - 5 * (equal + work) })
    }
  }

  blends.sorted_by(blend => blend_change(blend, @present.blend))
}

fn Question.majorities(self) -> List<Majority> {
  claim every majority: Majority { result.has(majority) == tries_majority(self, majority) }

  if @kept.majority { return [@present.majority] }
  majorities.sorted_by(majority => steps_between(majority, @present.majority))
}

fn Question.head_counts(self) -> List<Heads> {
  claim every count: Heads { result.has(count) == tries_head_count(self, count) }

  var counts: List<Heads> = [@present.head_count]
  if @kept.head_count { return counts }
  for count in 0..@roster.size + 1 { counts.push(count) }

  counts.sorted_by(count => (Int(count) - @present.head_count).abs())
}

// `order` has each line-up once. Similar rules tend to fail in the same one, so a line-up in which
// these fail is moved to the front.
fn meets_in_all(
  line_ups: LineUps,
  weighed: Weighed,
  rules: Rules,
  required: Requirements,
  edit order: List<Size>,
) -> Bool {
  proved require is_weighing(weighed, line_ups, rules.weighting())
  proved require lists_all(order, line_ups.all.size)
  claim result == always_meet(line_ups.roster, rules, required)
  claim lists_all(order, line_ups.all.size)

  // What's counted is each line-up's true vote, and the line-ups stand for every setting.
  proof games_are_true(weighed, line_ups, rules)
  proof line_ups_decide(line_ups, rules, required)
  for place in 0..line_ups.all.size {
    invariant every done in order[..place] { are_met(required, game_at(line_ups, done, rules)) }

    if not required.broken_in(weighed.game(order[place], rules)).is_empty() {
      line_up = order.remove(place)
      order.insert(0, line_up)
      prove is_permutation(order, old order)
      return false
    }
  }

  prove every at in 0..line_ups.all.size { are_met(required, game_at(line_ups, at, rules)) } by {
    prove order.has(Size(at))
  }

  true
}

spec fn lists_all(order: [Size], count: Int) -> Bool {
  order.size == count and every at: Size { order.has(at) == (at < count) }
}
