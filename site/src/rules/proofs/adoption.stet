// Why merging a link's charters, one at a time, keeps the claims of `adopt`.
part of adoption

// What's true of `charters` and `renamings` once `done`, out of the link's, have joined `own`.
spec fn is_merged(
  done: [Charter],
  own: [Charter],
  link: [Charter],
  charters: [Charter],
  renamings: [Renaming],
) -> Bool {
  loses_none = every mine in own { charters.has(mine) }
  invents_none = every kept in charters {
    own.has(kept) or any theirs in link { stands_for(kept, theirs) }
  }

  // This covers the charters that are still to come, so none of them finds its name used up.
  spares_free_names = every theirs in link {
    if is_undisputed(theirs, own, link) { not names_other_rules(charters, theirs) }
  }

  adds_each = every theirs in done {
    any kept in charters { stands_for(kept, theirs) }
  }

  keeps_free_names = every theirs in done {
    if is_undisputed(theirs, own, link) { names_its_rules(charters, theirs) }
  }

  reports_clashes = every theirs in done {
    if names_other_rules(own, theirs) { is_reported(theirs, renamings, charters) }
  }

  loses_none
    and invents_none
    and spares_free_names
    and adds_each
    and keeps_free_names
    and reports_clashes
}
