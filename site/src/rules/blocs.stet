// Sorts the founders into voters. Colleagues who vote together are one, and anyone else is their
// own.
import ./founders { Founder }

// Returns each voter's members, by their places among `people`. `together` names the employers
// whose people vote as one.
pub fn form(people: [Founder], together: [Text]) -> List<List<Size>> {
  claim result.size <= people.size
  claim every members in result {
    1 <= members.size <= people.size and every member in members { member < people.size }
  }

  // Everyone votes exactly once.
  claim every person in 0..people.size {
    result.sum(members => members.count(member => member == person)) == 1
  }

  var voters = List<List<Size>>()
  for at, person in people {
    invariant voters.size <= at
    invariant every members in voters {
      1 <= members.size <= at and every member in members { member < at }
    }

    invariant every other in 0..people.size {
      voters.sum(members => members.count(member => member == other)) == Int(other < at)
    }

    if voters.find_where(members => vote_alike(people[members[0]], person, together))
        is some(bloc) {
      voters[bloc].push(at)
    } else {
      voters.push([at])
    }
  }

  voters
}

fn vote_alike(a: Founder, b: Founder, together: [Text]) -> Bool {
  together.any(employer => a.works_for(employer) and b.works_for(employer))
}

test "only the named employers' people are joined" {
  people = ["Acme", "", "Bolt", "acme", "", "Bolt", "Acme"].map(employer => Founder {
    name: "",
    employer,
    hours: 0,
    dollars: 0,
  })

  expect form(people, []) == [[0], [1], [2], [3], [4], [5], [6]]
  expect form(people, ["ACME", "Gone", ""]) == [[0, 3, 6], [1], [2], [4], [5]]
  expect form(people, ["Bolt", "Acme"]) == [[0, 3, 6], [1], [2, 5], [4]]
}
