// Why adding up the seats that bear an employer's name is adding up that employer's people.
part of what_if

proof fn all_or_none_are_staff(
  seat: Seat,
  roster: [Founder],
  own: [Weight],
  together: [Text],
  employer: Str,
) {
  require own.size == roster.size
  require blocs.is_one_voter(seat.members, roster, together)
  require assembly.is_named_for_members(seat, roster)

  spec is_theirs = name_key(seat.employer) == name_key(employer)
  claim has_staff(seat, roster, employer) == is_theirs
  claim blocs.total_of(seat.members, staff_weights(roster, own, employer))
    == if is_theirs { seat.members.sum(member => Int(own.get(member) else 0)) } else { 0 }

  prove every member in seat.members { is_staff(roster[member], employer) == is_theirs }
}
