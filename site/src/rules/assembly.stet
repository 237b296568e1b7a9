// Puts the founders, their rules and their blocs together, and gives the figures that the page
// shows.
import ./banzhaf
import ./blocs
import ./charter { Rules, Weighting }
import ./founders { Founder, Roster }
import ./game { Game, Voter, Weight, max_voters }
import ./power { Power }
import ./share { Share }
import ./weights

// A voter as the page shows it. `members` are places in the roster. A bloc's power belongs to the
// bloc, and is never split among its members, since none of them can change a result alone.
pub data Seat { name: Text, employer: Text, members: List<Size>, weight: Share, power: Power }

pub fn Seat.is_bloc(self) -> Bool { @members.size > 1 }

// The seats are in the same order as the game's voters, which is heaviest first.
pub type Assembly {
  pub readonly game: Game,
  pub readonly total_weight: Weight,
  pub readonly seats: List<Seat>,
}
  claim @seats.size == @game.voters.size
  claim every at in 1..@seats.size { @game.voters[at - 1].weight >= @game.voters[at].weight }
  claim @total_weight == @game.voters.sum(voter => Int(voter.weight))
  claim @total_weight < 2 * @game.weight_needed
  claim every at, seat in @seats { shows(seat, @game, at, @total_weight) }
  claim every a in 0..@seats.size {
    every b in 0..@seats.size { are_in_order(@seats, @game, a, b) }
  }

// More weight, whether exact or as shown, never shows less power. Any two people can be compared,
// and so can a bloc, unless a head count favors the lighter voter for having more people.
pub spec fn are_in_order(seats: [Seat], game: Game, a: Int, b: Int) -> Bool {
  require 0 <= a < seats.size, 0 <= b < seats.size, seats.size == game.voters.size

  is_heavier = game.voters[a].weight >= game.voters[b].weight or seats[a].weight > seats[b].weight
  is_outnumbered = game.heads_needed > 0 and seats[a].members.size < seats[b].members.size
  if is_heavier and not is_outnumbered {
    seats[a].power.index >= seats[b].power.index
      and seats[a].power.decisive >= seats[b].power.decisive
  } else {
    true
  }
}

pub spec fn shows(seat: Seat, game: Game, voter: Int, total_weight: Int) -> Bool {
  0 <= voter < game.voters.size
    and 1 <= seat.members.size == game.voters[voter].heads
    and seat.weight == share.rounded(game.voters[voter].weight, total_weight)
    and power.describes(seat.power, game, voter)
}

// A person's seat has their own name and employer. A bloc's is named after its employer, as one of
// its members spells it.
pub spec fn is_named_for_members(seat: Seat, roster: [Founder]) -> Bool {
  any member in seat.members {
    member < roster.size
      and seat.employer == roster[member].employer
      and seat.name
        == if seat.members.size == 1 { roster[member].name } else { "{seat.employer} bloc" }
  }
}

// The vote that an assembly holds, for claims about assemblies that are never convened.
pub spec fn game_of(roster: Roster, rules: Rules, together: [Text]) -> Game {
  Game {
    voters: voters_of(roster, rules.weighting(), together),
    weight_needed: rules.majority.weight_needed(weights.of(roster, rules.weighting()).sum()),
    heads_needed: min(rules.head_count, roster.size),
  }
}

pub spec fn voters_of(roster: Roster, weighting: Weighting, together: [Text]) -> List<Voter> {
  claim result.size == blocs.formed(roster, together, roster.size).size

  own = weights.of(roster, weighting)
  groups = blocs.formed(roster, together, roster.size)
  by_weight(groups, own).map(members => voter_of(members, own))
}

// Heaviest first, with equals in the order that they came.
pub spec fn by_weight(groups: [List<Size>], own: [Weight]) -> List<List<Size>> {
  claim result.size == groups.size and is_permutation(result, groups)
  claim every at in 1..result.size {
    weight_among(result[at - 1], own) >= weight_among(result[at], own)
  }

  last = groups.last() else return []
  rest = by_weight(groups[..groups.size - 1], own)
  place =
    rest.find_where(other => weight_among(other, own) < weight_among(last, own)) else rest.size
  rest[..place] + [last] + rest[place..]
}

pub spec fn weight_among(members: [Size], own: [Weight]) -> Int {
  members.sum(member => Int(own.get(member) else 0))
}

// The bounds only make this a Voter for any list. `convene` proves that no real one is cut short.
pub spec fn voter_of(members: [Size], own: [Weight]) -> Voter {
  Voter {
    weight: max(0, min(weight_among(members, own), game.max_weight)),
    heads: min(members.size, max_voters),
  }
}

// `together` names the employers whose people vote as one.
pub fn convene(roster: Roster, rules: Rules, together: [Text]) -> Assembly {
  // The count recurses once for each voter, so it's never more than fifteen calls deep.
  claim never panics except ["deep recursion"]
  claim terminates

  spec own = weights.of(roster, rules.weighting())
  claim result.total_weight == own.sum()
  claim every weight: Weight {
    (weight >= result.game.weight_needed)
      == charter.reaches(rules.majority, weight, result.total_weight)
  }

  claim result.game.heads_needed == min(rules.head_count, roster.size)
  claim result.game == game_of(roster, rules, together)

  // Everyone has exactly one seat, and a seat has just its members' weight.
  claim every person in 0..roster.size {
    result.seats.sum(seat => seat.members.count(member => member == person)) == 1
  }

  claim every at, seat in result.seats {
    result.game.voters[at].weight == seat.members.sum(member => Int(own.get(member) else 0))
  }

  // Two people share a seat just when they're colleagues at one of those employers.
  claim every seat in result.seats { blocs.is_one_voter(seat.members, roster, together) }
  claim every seat in result.seats { is_named_for_members(seat, roster) }

  own_weights = weights.of(roster, rules.weighting())
  total_weight = own_weights.sum()
  unsorted = blocs.form(roster, together)

  // No weight is lost or doubled by forming blocs, so no voter has more than the total.
  spec amounts = own_weights.map(weight => Int(weight))
  proof blocs.adds_up(unsorted, amounts)
  prove every members in unsorted { 0 <= blocs.total_of(members, amounts) }
  prove every members in unsorted { blocs.total_of(members, amounts) <= total_weight }

  groups = heaviest_first(unsorted, own_weights)
  prove groups.sum(members => blocs.total_of(members, amounts)) == total_weight
  prove every members in groups { 0 <= blocs.total_of(members, amounts) <= total_weight }
  game = Game {
    voters: as_voters(groups, own_weights),
    weight_needed: rules.majority.weight_needed(total_weight),
    heads_needed: rules.heads_needed(roster.size),
  }

  prove game.voters.map(voter => Int(voter.weight))
    == groups.map(members => blocs.total_of(members, amounts))
  prove total_weight == game.voters.sum(voter => Int(voter.weight))
  prove game.voters == groups.map(members => voter_of(members, own_weights))
  prove game == game_of(roster, rules, together)
  prove every members in groups { blocs.is_one_voter(members, roster, together) }
  seats = seat_all(roster, groups, game, total_weight)
  prove every person in 0..roster.size {
    seats.sum(seat => seat.members.count(member => member == person)) == 1
  } by {
    prove groups.sum(members => members.count(member => member == person)) == 1
  }

  prove every a in 0..seats.size {
    every b in 0..seats.size { are_in_order(seats, game, a, b) }
  } by {
    shown_in_order(seats, game, total_weight, a, b)
  }

  Assembly { game, total_weight, seats }
}

pub fn heaviest_first(groups: [List<Size>], own_weights: [Weight]) -> List<List<Size>> {
  require groups.size <= max_voters
  require can_be_weighed(groups, own_weights.size)
  claim never panics
  claim can_be_weighed(result, own_weights.size)
  claim result == by_weight(groups, own_weights) and is_permutation(result, groups)

  // A claim can't call `sorted_by`, and a line-up's order has to be provably the assembly's.
  var sorted = List<List<Size>>()
  for at, members in groups {
    invariant sorted == by_weight(groups[..at], own_weights)
    invariant can_be_weighed(sorted, own_weights.size)

    weight = weight_of(members, own_weights)
    place = sorted.find_where(other => weight_of(other, own_weights) < weight) else sorted.size
    sorted.insert(place, members)
  }

  sorted
}

fn can_be_weighed(groups: [List<Size>], people: Size) -> Bool {
  groups.all(members => members.size <= max_voters and members.all(member => member < people))
}

pub inline fn as_voters(groups: [List<Size>], own_weights: [Weight]) -> List<Voter> {
  groups.map(members => Voter { weight: weight_of(members, own_weights), heads: members.size })
}

fn weight_of(members: [Size], own_weights: [Weight]) -> Int {
  require members.size <= max_voters and every member in members { member < own_weights.size }
  claim never panics
  claim result == blocs.total_of(members, own_weights.map(weight => Int(weight)))
  claim result == weight_among(members, own_weights)

  members.sum(member => own_weights[member])
}

fn seat_all(
  roster: [Founder],
  groups: [List<Size>],
  game: Game,
  total_weight: Weight,
) -> List<Seat> {
  require groups.size == game.voters.size
  proved require every at, members in groups { members.size == game.voters[at].heads }
  proved require every members in groups { members.size > 0 and members[0] < roster.size }
  proved require every voter in game.voters { voter.weight <= total_weight }
  claim never panics except ["deep recursion"]
  claim result.map(seat => seat.members) == groups
  claim every at, seat in result { shows(seat, game, at, total_weight) }
  claim every seat in result { is_named_for_members(seat, roster) }

  powers = power.measure(game)
  var seats = List<Seat>()
  for at, members in groups {
    invariant seats.size == at

    first = roster[members[0]]
    seats.push(Seat {
      name: if members.size > 1 { "{first.employer} bloc" } else { first.name },
      employer: first.employer,
      members,
      weight: share.of(game.voters[at].weight, total_weight),
      power: powers[at],
    })
  }

  seats
}

pub fn Assembly.seat_of(self, person: Size) -> Size {
  claim result < @seats.size and @seats[result].members.has(person)

  @seats.find_where(seat => seat.members.has(person)) else panic("everyone has a seat")
}

pub fn Assembly.coalition_count(self) -> Int { 1 << @seats.size }

proof fn shown_in_order(seats: [Seat], game: Game, total_weight: Int, a: Size, b: Size) {
  require a < seats.size, b < seats.size, seats.size == game.voters.size
  require shows(seats[a], game, a, total_weight), shows(seats[b], game, b, total_weight)
  claim are_in_order(seats, game, a, b)

  (first, second) = (game.voters[a], game.voters[b])
  if first.weight < second.weight {
    // A lighter voter can't be shown as the heavier one.
    share.rounding_keeps_order(first.weight, second.weight, total_weight)
  } else if first.heads >= second.heads or game.heads_needed == 0 {
    banzhaf.more_is_never_less(game, a, b)

    // Rounding can't then reverse the order of their counts.
    share.rounding_keeps_order(
      seats[b].power.decisive,
      seats[a].power.decisive,
      power.all_times_decisive(game),
    )
  }
}

pub proof fn everyone_can_pass(roster: Roster, rules: Rules, together: [Text]) {
  claim banzhaf.is_open(game_of(roster, rules, together))

  own = weights.of(roster, rules.weighting())
  groups = blocs.formed(roster, together, roster.size)
  amounts = own.map(weight => Int(weight))
  blocs.nobody_is_lost(roster, together, roster.size, amounts)
  prove every members in groups {
    weight_among(members, own) == blocs.total_of(members, amounts) >= 0
  }

  prove groups.sum(members => weight_among(members, own)) == own.sum()
  prove every members in groups { weight_among(members, own) <= own.sum() }
  prove groups.sum(members => Int(voter_of(members, own).weight)) == own.sum()
  prove groups.sum(members => Int(voter_of(members, own).heads)) == roster.size
  sorting_keeps_totals(groups, own)
  prove game_of(roster, rules, together).voters
    == by_weight(groups, own).map(members => voter_of(members, own))
}

proof fn sorting_keeps_totals(groups: [List<Size>], own: [Weight]) {
  spec voters = by_weight(groups, own).map(members => voter_of(members, own))
  claim voters.sum(voter => Int(voter.weight))
    == groups.sum(members => Int(voter_of(members, own).weight))
  claim voters.sum(voter => Int(voter.heads))
    == groups.sum(members => Int(voter_of(members, own).heads))
}
