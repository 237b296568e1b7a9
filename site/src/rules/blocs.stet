// Sorts the founders into voters. Colleagues who vote together are one, and anyone else is their
// own.
import unicode { name_key }
import ./founders { Founder }
import ./game { max_voters }

part proofs/blocs

// Whether two people are colleagues at one of the employers in `together`. This doesn't use the
// code's own helpers, so that a slip in one of those can't hide here too.
pub spec fn are_joined(a: Founder, b: Founder, together: [Text]) -> Bool {
  name_key(a.employer) == name_key(b.employer)
    and name_key(a.employer) != name_key("")
    and name_key(a.employer) != name_key("Independent")
    and any employer in together { name_key(employer) == name_key(a.employer) }
}

// Whoever is among `members` is there with all who are joined to them, and with nobody else.
pub spec fn is_one_voter(members: [Size], people: [Founder], together: [Text]) -> Bool {
  every member in members {
    member < people.size and every other, person in people {
      members.has(other) == (other == member or are_joined(people[member], person, together))
    }
  }
}

// The voters that the first `count` people make up, in the order of their first members.
pub spec fn formed(people: [Founder], together: [Text], count: Int) -> List<List<Size>> {
  require 0 <= count <= people.size <= max_voters
  claim result.size <= count
  claim every members in result {
    1 <= members.size <= count and every member in members { member < count }
  }

  decreases count

  if count == 0 { return [] }
  (voters, last) = (formed(people, together, count - 1), Size(count - 1))
  match voters.find_where(members => are_joined(people[members[0]], people[last], together)) {
    some(bloc) => voters.with_item_at(bloc, voters[bloc] + [last])
    none => voters + [[last]]
  }
}

// Returns each voter's members, by their places among `people`. `together` names the employers
// whose people vote as one.
pub fn form(people: [Founder], together: [Text]) -> List<List<Size>> {
  claim if people.size <= max_voters { result == formed(people, together, people.size) }
  claim result.size <= people.size
  claim every members in result {
    1 <= members.size <= people.size and every member in members { member < people.size }
  }

  // Everyone votes exactly once.
  claim every person in 0..people.size {
    result.sum(members => members.count(member => member == person)) == 1
  }

  claim every members in result { is_one_voter(members, people, together) }

  var voters = List<List<Size>>()
  for at, person in people {
    invariant if people.size <= max_voters { voters == formed(people, together, at) }
    invariant voters.size <= at
    invariant every members in voters {
      1 <= members.size <= at and every member in members { member < at }
    }

    invariant every other in 0..people.size {
      voters.sum(members => members.count(member => member == other)) == Int(other < at)
    }

    invariant every members in voters { is_one_voter(members, people[..at], together) }

    invariant every other in 0..at {
      any members in voters { members.has(other) }
    }

    invariant every a, first in voters {
      every b, second in voters {
        a == b or not are_joined(people[first[0]], people[second[0]], together)
      }
    }

    // A voter's first member stands for them all.
    prove every members in voters {
      every member in members {
        are_joined(people[member], person, together)
          == are_joined(people[members[0]], person, together)
      }
    }

    if voters.find_where(members => vote_alike(people[members[0]], person, together))
        is some(bloc) {
      voters[bloc].push(at)
    } else {
      voters.push([at])
    }
  }

  voters
}

fn vote_alike(a: Founder, b: Founder, together: [Text]) -> Bool {
  claim result == are_joined(a, b, together)

  // Most pairs aren't colleagues, so that's asked first.
  founders.is_same_name(a.employer, b.employer) and together.any(employer => a.works_for(employer))
}

pub spec fn join_alike(people: [Founder], together: [Text], others: [Text]) -> Bool {
  every later, person in people {
    every earlier in 0..later {
      are_joined(people[earlier], person, together) == are_joined(people[earlier], person, others)
    }
  }
}

// The voters depend only on who is joined, and not on how the employers are listed or spelled.
pub proof fn only_joins_matter(people: [Founder], together: [Text], others: [Text], count: Int) {
  require 0 <= count <= people.size <= max_voters
  require join_alike(people, together, others)
  claim formed(people, together, count) == formed(people, others, count)

  if count > 0 {
    only_joins_matter(people, together, others, count - 1)
    (voters, last) = (formed(people, together, count - 1), people[count - 1])
    prove every members in voters {
      are_joined(people[members[0]], last, together) == are_joined(people[members[0]], last, others)
    }

    prove voters.find_where(members => are_joined(people[members[0]], last, together))
      == voters.find_where(members => are_joined(people[members[0]], last, others))
  }
}

// What these members have among them, given each person's amount.
pub spec fn total_of(members: [Size], amounts: [Int]) -> Int {
  members.sum(member => amounts.get(member) else 0)
}

// If everyone votes exactly once, then adding up voter by voter is adding up person by person.
pub proof fn adds_up(voters: [List<Size>], amounts: [Int]) {
  require every person in 0..amounts.size {
    voters.sum(members => members.count(member => member == person)) == 1
  }

  claim voters.sum(members => total_of(members, amounts)) == amounts.sum()

  if amounts.size > 0 {
    last = amounts.size - 1
    adds_up(voters, amounts[..last])
    last_adds_to_all(voters, amounts)
  }
}

pub proof fn nobody_is_lost(people: [Founder], together: [Text], count: Int, amounts: [Int]) {
  require 0 <= count <= people.size <= max_voters, amounts.size == people.size
  claim formed(people, together, count).sum(members => members.size) == count
  claim formed(people, together, count).sum(members => total_of(members, amounts))
    == amounts[..count].sum()

  if count > 0 { nobody_is_lost(people, together, count - 1, amounts) }
}

test "only the named employers' people are joined" {
  people = ["Acme", "", "Bolt", "acme", "", "Bolt", "Acme"].map(employer => Founder {
    name: "",
    employer,
    hours: 0,
    dollars: 0,
  })

  expect form(people, []) == [[0], [1], [2], [3], [4], [5], [6]]
  expect form(people, ["ACME", "Gone", ""]) == [[0, 3, 6], [1], [2], [4], [5]]
  expect form(people, ["Bolt", "Acme"]) == [[0, 3, 6], [1], [2, 5], [4]]
}
