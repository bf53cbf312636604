// The rules that every change has to follow, whichever mutation, job or sign-up makes it. If one is
// broken, nothing is saved.
part of state

fn account_rules(before: State, after: State, edit tx: saved_state.Tx) {
  is_historian = roles.is_historian(tx.role)

  only_own_name = after.names.all_changes(before.names, (account, _, _) => account == tx.user_id)
  tx.guard_rule("only the historian names someone else", only_own_name or is_historian)

  only_own_message = after.messages.all_changes(before.messages, (account, _, message) => {
    account == tx.user_id or (is_historian and message is none)
  })

  tx.guard_rule("nobody writes to the historian in another's name", only_own_message)

  same_persons =
    after.places.all_changes(before.places, (_, was, now) => was?.person == now?.person)
  tx.guard_rule("only the historian gives out places", is_historian or same_persons)

  only_own_descent = after.places.all_changes(before.places, (account, _, place) => {
    account == tx.user_id or place?.confirmed_line is none
  })

  tx.guard_rule("nobody confirms another's descent", only_own_descent)

  only_own_ranking = after.rankings.all_changes(before.rankings, (account, _, now) => {
    account == tx.user_id and (now is none or now?.owner == account)
  })

  tx.guard_rule("nobody changes another's ranking", only_own_ranking)

  only_own_request = after.copy_requests.all_changes(
    before.copy_requests,
    ((_, asker), was, now) => { asker == tx.user_id or now is none or now?.note == was?.note },
  )
  tx.guard_rule("nobody asks for a copy in another's name", only_own_request)
}

fn recording_rules(before: State, after: State, edit tx: saved_state.Tx) {
  same_tree = after.people.all_changes(before.people, (_, _, _) => false)
  same_items = after.items.all_changes(before.items, (_, _, _) => false)
  tx.guard_rule(
    "only the historian records the tree and the items",
    roles.is_historian(tx.role) or (same_tree and same_items),
  )
  tx.guard_rule("everyone descends from the shared ancestors", same_tree or after.tree().is_sound())

  // A latecomer can still be given a place, to see the papers and ask for copies.
  same_descents = after.places.all_changes(before.places, (_, was, now) => {
    was?.confirmed_line is none and now?.confirmed_line is none
  })

  same_rankings = after.rankings.all_changes(before.rankings, (_, _, _) => false)
  same_closing = after.draw()?.closes_at == before.draw()?.closes_at
  is_frozen = same_tree and same_items and same_descents and same_rankings and same_closing
  tx.guard_rule("everything freezes when entries close", is_frozen or not before.is_closed(tx.now))
  tx.guard_rule(
    "only the historian sets the closing time",
    roles.is_historian(tx.role) or same_closing,
  )
}

fn draw_rules(before: State, after: State, edit tx: saved_state.Tx) {
  same_seed = after.draws.all_changes(before.draws, (_, was, now) => {
    sealed = was else return true
    now is some(draw) and draw.seed == sealed.seed and draw.seal == sealed.seal
  })

  tx.guard_rule("the sealed seed never changes", same_seed)

  same_record = after.turns.all_changes(before.turns, (_, _, _) => false)
    and after.draw()?.made == before.draw()?.made
  tx.guard_rule(
    "the draw is made once, after entries close",
    same_record or is_drawing(before, after, tx.now),
  )
}

fn custody_rules(before: State, after: State, edit tx: saved_state.Tx) {
  if is_drawing(before, after, tx.now) { return }

  caller = before.places.get(tx.user_id)?.person
  only_keeper = after.custody.all_changes(
    before.custody,
    (_, was, _) => caller is not none and was?.keeper == caller,
  )
  tx.guard_rule("only its keeper accepts or declines an item", only_keeper)

  never_returns = after.custody.all_changes(before.custody, (_, was, now) => {
    (some(earlier), some(later)) = (was, now) else return false
    if later.keeper == earlier.keeper { return later.declined_by == earlier.declined_by }
    decliner = earlier.keeper else return false
    later.declined_by == earlier.declined_by + [decliner]
      and not later.declined_by.any(person => later.keeper == person)
  })

  tx.guard_rule("an item never returns to someone who declined it", never_returns)
}

// Whether this is the one change that makes the draw.
fn is_drawing(before: State, after: State, now: Moment) -> Bool {
  before.draw()?.made is none and after.draw()?.made is not none and before.is_closed(now)
}
