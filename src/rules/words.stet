// What people write: their names, their messages to the historian, and their notes asking for
// copies.
part of state

fn rules_for_words(before: State, after: State, edit tx: saved_state.Tx) {
  (caller, is_historian) = (tx.user_id, roles.is_historian(tx.role))

  kept_words =
    tx.keeps_rule("nobody writes in another's name", only_own_words(before, after, caller))
  proved require kept_words

  kept_messages = tx.keeps_rule(
    "only the historian erases a message",
    is_historian or after.messages.all_changes(before.messages, (_, _, later) => later is not none),
  )
  proved require kept_messages

  kept_names = tx.keeps_rule(
    "only the historian names someone else",
    is_historian or only_own_name(before, after, caller),
  )
  proved require kept_names
}

fn only_own_words(before: State, after: State, caller: Str) -> Bool {
  only_own_message = after.messages.all_changes(
    before.messages,
    (account, _, later) => account == caller or later is none,
  )
  only_own_request = after.copy_requests.all_changes(
    before.copy_requests,
    (key, earlier, later) => {
      key.1 == caller or later is none or later?.note == earlier?.note
    },
  )

  only_own_message and only_own_request
}

fn only_own_name(before: State, after: State, caller: Str) -> Bool {
  after.names.all_changes(before.names, (account, _, _) => account == caller)
}
