// The vote that's being tried out. It's kept by name, so it outlasts a change of rules.
import ./state

var opposed: List<Text> = []

// One vote for each seat. A bloc is against if any of its members was.
pub live votes = state.current.seats.map(seat => {
  not seat.members.any(member => @opposed.has(state.roster[member].name))
})

pub fn cast(new_votes: [Bool]) {
  @opposed = []
  for at, seat in state.current.seats {
    if not new_votes[at] {
      @opposed.append(seat.members.map(member => state.roster[member].name))
    }
  }
}

pub fn switch_sides(seat: Size) {
  var changed = copy @votes
  changed[seat] = not changed[seat]
  cast(changed)
}
