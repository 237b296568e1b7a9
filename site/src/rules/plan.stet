// All that the page remembers.
import json { Json }
import ./charter { Blend, Charter, Rules }
import ./founders { Founder, Roster }

// `together` names the employers whose people are supposed to vote as one.
pub data Plan { roster: Roster, rules: Rules, together: List<Text> }
pub Plan is Json

// The first visit opens on rules that sound fair, and that have both a veto and wasted votes.
pub fn example() -> Plan {
  Plan { roster: example_roster, rules: first_draft, together: [] }
}

const first_draft = Rules {
  blend: Blend { equal: 10, work: 45, money: 45 },
  majority: :two_thirds,
  head_count: 0,
}

const example_roster: List<Founder> = [
  Founder { name: "Marta", employer: "Northgate", hours: 1200, dollars: 40_000 },
  Founder { name: "Dev", employer: "Halcyon", hours: 900, dollars: 40_000 },
  Founder { name: "Yusuf", employer: "Halcyon", hours: 500, dollars: 100 },
  Founder { name: "Priya", employer: "Halcyon", hours: 400, dollars: 1000 },
  Founder { name: "Chen", employer: "Halcyon", hours: 200, dollars: 1500 },
  Founder { name: "Tomás", employer: "Fernwood", hours: 400, dollars: 250 },
  Founder { name: "Amara", employer: "Fernwood", hours: 250, dollars: 250 },
  Founder { name: "Oskar", employer: "Fernwood", hours: 250, dollars: 100 },
  Founder { name: "Leila", employer: "Northgate", hours: 40, dollars: 4000 },
  Founder { name: "Jonas", hours: 200, dollars: 250 },
  Founder { name: "Wren", hours: 0, dollars: 1000 },
  Founder { name: "Kofi", hours: 20, dollars: 50 },
]
