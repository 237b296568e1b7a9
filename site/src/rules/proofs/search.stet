// Why no rules can keep everyone under an equal share of the power.
part of search

proof fn too_few_voters(
  roster: Roster,
  rules: Rules,
  required: Requirements,
  together: [Text],
  voters: Int,
) {
  require required.power_limit
  require voters == blocs.formed(roster, together, roster.size).size, required.limit * voters < 100
  claim not are_met(required, assembly.game_of(roster, rules, together))

  vote = assembly.game_of(roster, rules, together)
  assembly.everyone_can_pass(roster, rules, together)
  banzhaf.someone_is_decisive(vote)
  counts = range_list(0, vote.voters.size).map(voter => banzhaf.times_decisive(vote, voter))
  prove every count in counts { count >= 0 }
  prove every voter in 0..counts.size {
    banzhaf.times_decisive(vote, voter) == counts[voter] <= counts.sum()
  }

  prove counts.sum() == power.all_times_decisive(vote)
  if are_met(required, vote) {
    prove not requirements.is_broken(required, :power_limit, vote)

    all_are_under(counts, required.limit * counts.sum())
  }
}

proof fn all_are_under(counts: [Int], most: Int) {
  require every count in counts { 100 * count <= most }
  claim 100 * counts.sum() <= counts.size * most

  if counts.size > 0 { all_are_under(counts[..counts.size - 1], most) }
}
