// The lemmas about tallies that the proofs of a ruler and of a reversed list need.
part of power

proof fn sum_backward(counts: [Int], backward: [Int]) {
  require counts.size == backward.size
  require every at, count in counts { count == backward[counts.size - 1 - at] }
  claim counts.sum() == backward.sum()

  if counts.size > 0 { sum_backward(counts[..counts.size - 1], backward[1..]) }
}

proof fn tallies_backward(voters: [Voter], votes: [Bool]) {
  require votes.size == voters.size
  claim weight_in_favor(voters.reversed(), votes.reversed()) == weight_in_favor(voters, votes)
  claim heads_in_favor(voters.reversed(), votes.reversed()) == heads_in_favor(voters, votes)

  tallies_are_sums(voters, votes)
  tallies_are_sums(voters.reversed(), votes.reversed())
  prove brought(voters.reversed(), votes.reversed()) == brought(voters, votes).reversed()
}

spec fn brought(voters: [Voter], votes: [Bool]) -> List<Voter> {
  require votes.size <= voters.size

  range_list(0, votes.size)
    .map(at => if votes[at] { voters[at] } else { Voter { weight: 0, heads: 0 } })
}

proof fn tallies_are_sums(voters: [Voter], votes: [Bool]) {
  require votes.size <= voters.size
  claim weight_in_favor(voters, votes) == brought(voters, votes).sum(voter => Int(voter.weight))
  claim heads_in_favor(voters, votes) == brought(voters, votes).sum(voter => Int(voter.heads))

  if votes.size > 0 { tallies_are_sums(voters, votes[..votes.size - 1]) }
}

proof fn sides_add_up(voters: [Voter], votes: [Bool]) {
  require votes.size <= voters.size
  claim weight_in_favor(voters, votes) + weight_in_favor(voters, votes.map(vote => not vote))
    == voters[..votes.size].sum(voter => Int(voter.weight))

  if votes.size > 0 { sides_add_up(voters, votes[..votes.size - 1]) }
}
