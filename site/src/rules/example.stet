// An invented community, for the first visit.
import ./charter { Blend, Charter, Rules }
import ./founders { Founder }
import ./plan { Plan }

// The first visit opens on rules that sound fair, and that have both a veto and wasted votes.
pub fn start() -> Plan {
  Plan { roster: people, rules: first_draft, together: [], charters }
}

const first_draft = Rules {
  blend: Blend { equal: 10, work: 45, money: 45 },
  majority: :two_thirds,
  head_count: 0,
}

const people: List<Founder> = [
  Founder { name: "Marta", employer: "Northgate", hours: 1200, dollars: 40_000 },
  Founder { name: "Dev", employer: "Halcyon", hours: 900, dollars: 40_000 },
  Founder { name: "Yusuf", employer: "Halcyon", hours: 500, dollars: 100 },
  Founder { name: "Priya", employer: "Halcyon", hours: 400, dollars: 1000 },
  Founder { name: "Chen", employer: "Halcyon", hours: 200, dollars: 1500 },
  Founder { name: "Tomás", employer: "Fernwood", hours: 400, dollars: 250 },
  Founder { name: "Amara", employer: "Fernwood", hours: 250, dollars: 250 },
  Founder { name: "Oskar", employer: "Fernwood", hours: 250, dollars: 100 },
  Founder { name: "Leila", employer: "Northgate", hours: 40, dollars: 4000 },
  Founder { name: "Jonas", hours: 200, dollars: 250 },
  Founder { name: "Wren", hours: 0, dollars: 1000 },
  Founder { name: "Kofi", hours: 20, dollars: 50 },
]

const charters: List<Charter> = [
  Charter {
    name: "One person, one vote",
    rules: Rules {
      blend: Blend { equal: 100, work: 0, money: 0 },
      majority: :more_than_half,
      head_count: 0,
    },
  },
  Charter {
    name: "Those who do, decide",
    rules: Rules {
      blend: Blend { equal: 0, work: 90, money: 10 },
      majority: :more_than_half,
      head_count: 0,
    },
  },
  Charter {
    name: "Double majority",
    rules: Rules {
      blend: Blend { equal: 40, work: 40, money: 20 },
      majority: :at_least(55),
      head_count: 7,
    },
  },
  Charter { name: "First draft", rules: first_draft },
]
