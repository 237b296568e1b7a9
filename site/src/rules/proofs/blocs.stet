// The steps of the induction in `adds_up`: what the last person's amount adds to the totals.
part of blocs

proof fn last_adds_to_all(voters: [List<Size>], amounts: [Int]) {
  require amounts.size > 0

  spec last = amounts.size - 1
  claim voters.sum(members => total_of(members, amounts))
    == voters.sum(members => total_of(members, amounts[..last]))
      + amounts[last] * voters.sum(members => members.count(member => member == last))

  if voters.size > 0 {
    last_adds_to_all(voters[..voters.size - 1], amounts)
    last_adds_to_one(voters[voters.size - 1], amounts)
  }
}

proof fn last_adds_to_one(members: [Size], amounts: [Int]) {
  require amounts.size > 0

  spec last = amounts.size - 1
  claim total_of(members, amounts)
    == total_of(members, amounts[..last]) + amounts[last] * members.count(member => member == last)

  if members.size > 0 { last_adds_to_one(members[..members.size - 1], amounts) }
}
