// Looks for the nearest rules that meet the requirements in every line-up.
import ./charter { Blend, Majority, Rules, majorities }
import ./founders { Roster }
import ./game { Heads }
import ./line_ups { LineUps, Weighed }
import ./requirements { Requirements }

// The parts of the rules that have to stay as they are.
pub data Kept { blend: Bool = false, majority: Bool = false, head_count: Bool = false }

// All that an answer depends on.
pub data Question { roster: Roster, present: Rules, required: Requirements, kept: Kept }

pub fn nearest(asked: Question) -> Rules? {
  line_ups = LineUps(asked.roster)

  // Someone always has at least an equal share of the power. A search for less would be the
  // slowest.
  if line_ups.all.any(line_up => asked.required.is_out_of_reach(line_up.groups.size)) {
    return none
  }

  (all_majorities, head_counts) = (asked.majorities(), asked.head_counts())

  // The line-ups with the most blocs are the quickest to count.
  var order = List.filled_by(line_ups.all.size, at => Size(at)).reversed()
  var best: Rules? = none
  for blend in asked.blends() {
    weighed = line_ups.weigh(blend)
    for majority in all_majorities {
      for head_count in head_counts {
        rules = Rules { blend, majority, head_count }
        if best is some(found) and rank(found, asked.present) <= rank(rules, asked.present) {
          continue
        }

        if meets_in_all(weighed, rules, asked.required, edit order) { best = rules }
      }
    }
  }

  best
}

// Nearer rules have a lower rank. The last four numbers settle ties.
fn rank(rules: Rules, present: Rules) -> (Int, Int, Int, Int, Int, Int, Int) {
  (
    blend_change(rules.blend, present.blend),
    steps_between(rules.majority, present.majority),
    (Int(rules.head_count) - present.head_count).abs(),
    -rules.blend.equal,
    -rules.blend.work,
    rules.majority.strictness(),
    rules.head_count,
  )
}

fn blend_change(a: Blend, b: Blend) -> Int {
  (a.equal - b.equal).abs() + (a.work - b.work).abs() + (a.money - b.money).abs()
}

fn steps_between(a: Majority, b: Majority) -> Int { (Int(a.position()) - b.position()).abs() }

// Each part's choices come nearest first, so that few need counting once an answer has been found.
fn Question.blends(self) -> List<Blend> {
  var blends: List<Blend> = [@present.blend]
  if @kept.blend { return blends }
  for equal in 0..=100 by 5 {
    for work in 0..=100 - equal by 5 {
      blends.push(Blend { equal, work, money: 100 - equal - work })
    }
  }

  blends.sorted_by(blend => blend_change(blend, @present.blend))
}

fn Question.majorities(self) -> List<Majority> {
  if @kept.majority { return [@present.majority] }
  majorities.sorted_by(majority => steps_between(majority, @present.majority))
}

fn Question.head_counts(self) -> List<Heads> {
  var counts: List<Heads> = [@present.head_count]
  if @kept.head_count { return counts }
  for count in 0..=@roster.size { counts.push(count) }
  counts.sorted_by(count => (Int(count) - @present.head_count).abs())
}

// `order` has each line-up once. Similar rules tend to fail in the same one, so a line-up in which
// these fail is moved to the front.
fn meets_in_all(
  weighed: Weighed,
  rules: Rules,
  required: Requirements,
  edit order: List<Size>,
) -> Bool {
  failed = order.find_where(at => not required.broken_in(weighed.game(at, rules)).is_empty())
    else return true
  line_up = order.remove(failed)
  order.insert(0, line_up)
  false
}
