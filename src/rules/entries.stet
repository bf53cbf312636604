// Who enters, and when entries open and close.
part of state

fn rules_for_entries(before: State, after: State, edit tx: saved_state.Tx) {
  (caller, now) = (tx.user_id, tx.now)

  kept_entries = tx.keeps_rule(
    "nobody confirms a descent or ranks for someone else",
    only_own_entry(before, after, caller),
  )
  proved require kept_entries

  kept_frozen = tx.keeps_rule(
    "everything freezes when entries close",
    not before.is_closed(now) or (same_records(before, after) and same_entries(before, after)),
  )
  proved require kept_frozen

  kept_notice = tx.keeps_rule(
    "entries close sooner only with notice, or once everyone has entered",
    shuts_nobody_out(before, after, now),
  )
  proved require kept_notice

  kept_opening =
    tx.keeps_rule("entries open with three days to run", leaves_time_to_enter(before, after, now))
  proved require kept_opening
}

fn only_own_entry(before: State, after: State, caller: Str) -> Bool {
  only_own_descent = after.places.all_changes(before.places, (account, earlier, later) => {
    is_unconfirmed = earlier?.confirmed_line is none and later?.confirmed_line is none
    account == caller or later is none or is_unconfirmed
  })

  only_own_ranking = after.rankings.all_changes(before.rankings, (account, _, later) => {
    account == caller and (later is none or later?.owner == account)
  })

  only_own_descent and only_own_ranking
}

// A latecomer can still be given a place, to see the papers and ask for copies.
fn same_entries(before: State, after: State) -> Bool {
  same_descents = after.places.all_changes(before.places, (_, earlier, later) => {
    earlier?.confirmed_line is none and later?.confirmed_line is none
  })

  same_descents and after.rankings.all_changes(before.rankings, (_, _, _) => false)
}

fn shuts_nobody_out(before: State, after: State, now: Moment) -> Bool {
  (some(earlier), some(later)) = (before.draw(), after.draw()) else return true
  later.closes_at >= earlier.closes_at
    or later.closes_at >= now + 72h
    or before.entrants().size >= before.places.size()
}

fn leaves_time_to_enter(before: State, after: State, now: Moment) -> Bool {
  (none, some(opened)) = (before.draw(), after.draw()) else return true
  opened.closes_at >= now + 72h
}
