import ./charter { Blend, Rules }
import ./founders { Founder }

// With so few names, and some that look numbered already, they often collide.
table Title | text: Str {
  plain     | "Draft"
  loud      | "DRAFT"
  second    | "Draft (2)"
  third     | "draft (3)"
  other     | "Final"
}

// Charters are told apart by their head counts.
type Variety = Int where 0 <= it <= 3

fn rules_for(head_count: Variety) -> Rules {
  Rules { blend: Blend { equal: 100, work: 0, money: 0 }, majority: :more_than_half, head_count }
}

// A link can be written by hand, so its names may differ only in case.
fn linked(charters: [(Title, Variety)]) -> Plan {
  by_name = Map.of(charters, ((title, variety)) => (Text(title.text), rules_for(variety)))
  Plan {
    roster: [Founder { name: "Ann", hours: 0, dollars: 0 }],
    rules: rules_for(0),
    together: [],
    charters: by_name.map((name, rules) => Charter { name, rules }),
  }
}

fn summary(plan: Plan) -> List<Text> {
  plan.charters.map(saved => "{saved.name}: {saved.rules.head_count}")
}

test "a shared charter is numbered if its name is taken, and isn't repeated" {
  var own = linked([(:plain, 0), (:second, 1), (:other, 2)])
  expect adopt(edit own, linked([(:loud, 3), (:other, 2)]))
    == [Renaming { theirs: "DRAFT", yours: "DRAFT (3)" }]
  expect summary(own) == ["DRAFT (3): 3", "Draft: 0", "Draft (2): 1", "Final: 2"]
}

test "if a link gives one name to two sets of rules, the earlier is numbered" {
  var own = linked([(:other, 0)])
  expect adopt(edit own, linked([(:plain, 1), (:loud, 2)]))
    == [Renaming { theirs: "Draft", yours: "Draft (2)" }]
  expect summary(own) == ["Draft (2): 1", "DRAFT: 2", "Final: 0"]
}

type Step = open_link(List<(Title, Variety)>) | save(Title, Variety)

test "no run of links and saves gives two charters one name, and a link adds its own only once" (
  steps: List<Step>,
) {
  var plan = linked([])
  for step in steps {
    match step {
      :save(title, variety) => {
        plan.rules = rules_for(variety)
        plan.save_charter(title.text)
      }
      :open_link(charters) => {
        (before, shared) = (copy plan.charters, linked(charters))
        _ = adopt(edit plan, shared)
        expect plan.charters[plan.charters.size - before.size..] == before
        for theirs in shared.charters {
          expect plan.charters.any(
            kept => kept.rules == theirs.rules
              and kept.name.lower_ascii().starts_with(theirs.name.lower_ascii())
          )
        }

        once = copy plan
        _ = adopt(edit plan, shared)
        expect plan == once
      }
    }

    expect Set.of(plan.charters.map(saved => saved.name.lower_ascii())).size == plan.charters.size
  }
}

test "a first visit by link has just the sender's plan" (
  kept: List<Bool>,
  saves: List<(Title, Variety)>,
) {
  var sent = example.start()
  for at, saved in example.start().charters {
    if kept.get(at) != true { sent.charters.retain(other => other != saved) }
  }

  for (title, variety) in saves {
    sent.rules = rules_for(variety)
    sent.save_charter(title.text)
  }

  var visitor = example.start()
  expect adopt(edit visitor, sent).is_empty()
  expect visitor == sent
}

fn saved_in_turn(saves: [(Title, Variety)]) -> Plan {
  var plan = linked([])
  for (title, variety) in saves {
    plan.rules = rules_for(variety)
    plan.save_charter(title.text)
  }

  plan
}

fn meanings(plan: Plan) -> Map<Text, Rules> {
  Map.of(plan.charters, saved => (saved.name.lower_ascii(), saved.rules))
}

test "as links go back and forth, no new name is at odds, and only the first three add charters" (
  first: List<(Title, Variety)>,
  second: List<(Title, Variety)>,
) {
  var sender = saved_in_turn(first), receiver = saved_in_turn(second)
  for exchange in 1..=6 {
    before = meanings(receiver)
    _ = adopt(edit receiver, sender)
    for name, rules in meanings(sender) {
      expect meanings(receiver).get(name) == (before.get(name) else rules)
    }

    if exchange > 3 { expect meanings(receiver) == before }
    (sender, receiver) = (receiver, sender)
  }
}

test "a charter is numbered as low as both plans allow, and reported in the link's order" (
  first: List<(Title, Variety)>,
  second: List<(Title, Variety)>,
) {
  (shared, own) = (saved_in_turn(first), saved_in_turn(second))
  var expected = meanings(own), reports = List<(Text, Text)>()
  for name, rules in meanings(shared) {
    var here = name
    if meanings(own).get(name) is some(other) and other != rules {
      names = List.filled_by(10, at => "{name} ({at + 2})")
      here = names.first_where(
        it => [own, shared].all(plan => (meanings(plan).get(it) else rules) == rules)
      ) else panic("there aren't ten charters")
      reports.push((name, here))
    }

    expected[here] = rules
  }

  var opened = own
  renamings = adopt(edit opened, shared)
  expect meanings(opened) == expected and opened.charters.size == expected.size
  expect renamings.map(it => (it.theirs.lower_ascii(), it.yours.lower_ascii())) == reports
  expect renamings.all(it => opened.charters.any(kept => kept.name == it.yours))
}
