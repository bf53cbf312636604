// Answering and erasing requests for copies. words.stet says who may write one.
part of state

fn rules_for_copies(before: State, after: State, edit tx: saved_state.Tx, is_the_draw: Bool) {
  (caller, now, is_historian) = (tx.user_id, tx.now, roles.is_historian(tx.role))

  kept_answers = tx.keeps_rule(
    "only whoever keeps an item answers a request for a copy",
    only_keeper_answers(before, after, caller, is_historian),
  )
  proved require kept_answers

  kept_one_answer =
    tx.keeps_rule("a request for a copy is answered once", answers_only_waiting(before, after))
  proved require kept_one_answer

  kept_requests = tx.keeps_rule(
    "a request is erased only by its asker, or once it's settled and the item passes on",
    only_settled_erased(before, after, caller),
  )
  proved require kept_requests

  kept_replies = tx.keeps_rule(
    "an answered request doesn't pass on with the item",
    is_the_draw or leaves_no_answers(before, after),
  )
  proved require kept_replies

  kept_copy_mails = tx.keeps_rule(
    "only the asker notes a mail about a request, and only an answer erases the note",
    remembers_copy_mail(before, after, caller, now),
  )
  proved require kept_copy_mails
}

fn only_keeper_answers(before: State, after: State, caller: Str, is_historian: Bool) -> Bool {
  after.copy_requests.all_changes(before.copy_requests, (key, _, later) => {
    request = later else return true
    if request.stage is :waiting { return key.1 == caller and request.reply.is_empty() }
    keeper = before.custody.get(key.0)?.keeper else return is_historian
    before.places.get(caller)?.person == keeper
  })
}

fn answers_only_waiting(before: State, after: State) -> Bool {
  after.copy_requests.all_changes(before.copy_requests, (_, earlier, later) => {
    later is none or later?.stage == :waiting or earlier?.stage == :waiting
  })
}

// A request is settled if it has been answered, or if its asker is now the keeper.
fn only_settled_erased(before: State, after: State, caller: Str) -> Bool {
  after.copy_requests.all_changes(before.copy_requests, (key, earlier, later) => {
    (item, asker) = key
    if later is not none or asker == caller { return true }
    is_keeper =
      after.places.get(asker) is some(place) and after.custody.get(item)?.keeper == place.person
    passes_on(before, after, item) and (earlier?.stage != :waiting or is_keeper)
  })
}

// Otherwise whoever keeps the item next could read the last keeper's replies.
fn leaves_no_answers(before: State, after: State) -> Bool {
  after.custody.all_changes(before.custody, (item, _, _) => {
    not passes_on(before, after, item)
      or after.copy_requests.all().under(item).values().all(request => request.stage is :waiting)
  })
}

fn remembers_copy_mail(before: State, after: State, caller: Str, now: Moment) -> Bool {
  after.copy_mails.all_changes(before.copy_mails, (key, _, later) => {
    if later is some(mail) { return key.1 == caller and mail.at == now }
    after.copy_requests.get(key) is some(request) and request.stage is not :waiting
  })
}
