// Who answers for an item, and who it passes to. The draw's own rules say who has it first.
part of state

fn rules_for_keepers(before: State, after: State, edit tx: saved_state.Tx, is_the_draw: Bool) {
  (caller, now) = (tx.user_id, tx.now)

  kept_keepers = tx.keeps_rule(
    "only its keeper accepts or declines an item, until their time is up",
    is_the_draw or only_own_custody(before, after, caller, now),
  )
  proved require kept_keepers

  kept_declined = tx.keeps_rule(
    "an item never returns to an earlier keeper",
    is_the_draw or never_returns(before, after),
  )
  proved require kept_declined

  kept_succession = tx.keeps_rule(
    "an item passes to the next person drawn, whose 21 days start then",
    is_the_draw or passes_to_next(before, after, now),
  )
  proved require kept_succession
}

fn only_own_custody(before: State, after: State, caller: Str, now: Moment) -> Bool {
  after.custody.all_changes(before.custody, (_, earlier, later) => {
    held = earlier else return false
    is_out_of_time(before, held, now)
      or later == Custody { ..held, extended_to: later?.extended_to }
      or (before.places.get(caller) is some(place) and held.keeper == place.person)
  })
}

fn never_returns(before: State, after: State) -> Bool {
  after.custody.all_changes(before.custody, (_, old_row, new_row) => {
    (some(earlier), some(later)) = (old_row, new_row) else return false
    if later.keeper == earlier.keeper { return later.former_keepers == earlier.former_keepers }
    if later.keeper is some(next) and later.former_keepers.has(next) { return false }
    earlier.keeper is some(last) and later.former_keepers == earlier.former_keepers + [last]
  })
}

fn passes_to_next(before: State, after: State, now: Moment) -> Bool {
  if after.custody.all_changes(before.custody, (item, _, _) => not passes_on(before, after, item)) {
    return true
  }

  sealed = access.unseal(before, now) else return false
  record = before.turns.all().values()
  after.custody.all_changes(before.custody, (item, old_row, new_row) => {
    (some(earlier), some(later)) = (old_row, new_row) else return false
    if later.keeper == earlier.keeper { return true }
    due = next_keeper(record, sealed.entries, item, later.former_keepers)
    later.keeper == due and not later.is_accepted and later.since == now
  })
}

fn passes_on(before: State, after: State, item: Int) -> Bool {
  after.custody.get(item)?.keeper != before.custody.get(item)?.keeper
}
