// Getting each original to its recipient.
part of state

fn rules_for_handovers(before: State, after: State, edit tx: saved_state.Tx, is_the_draw: Bool) {
  (caller, now, is_historian) = (tx.user_id, tx.now, roles.is_historian(tx.role))

  kept_holders = tx.keeps_rule(
    "an original changes hands only when its recipient confirms it",
    only_recipient_confirms(before, after, caller, is_historian, now),
  )
  proved require kept_holders

  kept_deliveries = tx.keeps_rule(
    "a delivery lasts from when there's a recipient until the item arrives or passes on",
    is_the_draw or deliveries_end_on_time(before, after),
  )
  proved require kept_deliveries

  kept_marks = tx.keeps_rule(
    "only whoever has an original marks it as sent, and the first mark is remembered",
    only_holder_marks(before, after, caller, is_historian),
  )
  proved require kept_marks

  kept_notes = tx.keeps_rule(
    "only the recipient and the sender write a handover's notes, each their own",
    only_own_notes(before, after, caller, is_historian),
  )
  proved require kept_notes

  kept_on_the_way = tx.keeps_rule(
    "an item isn't given up while it's marked as sent",
    is_the_draw or stays_while_sent(before, after),
  )
  proved require kept_on_the_way
}

fn is_party(db: State, caller: Str, is_historian: Bool, party: Party) -> Bool {
  :relative(person) = party else return is_historian
  db.places.get(caller)?.person == person
}

// This doesn't use `State.recipient`, so that a mistake in that would break a rule.
fn is_recipient(db: State, item: Int, party: Party) -> Bool {
  held = db.custody.get(item) else return false
  if party == (db.arrivals.get(item)?.holder else :historian) { return false }
  :relative(person) = party else return held.keeper is none
  held.keeper == person and held.is_accepted
}

fn only_recipient_confirms(
  before: State,
  after: State,
  caller: Str,
  is_historian: Bool,
  now: Moment,
) -> Bool {
  after.arrivals.all_changes(before.arrivals, (item, _, later) => {
    later is some(arrival)
      and is_recipient(before, item, arrival.holder)
      and is_party(before, caller, is_historian, arrival.holder)
      and arrival.at == now
  })
}

fn deliveries_end_on_time(before: State, after: State) -> Bool {
  erased_on_arrival =
    after.arrivals.all_changes(before.arrivals, (item, _, _) => not after.deliveries.has(item))
  erased_on_passing = after.custody.all_changes(before.custody, (item, _, _) => {
    not passes_on(before, after, item) or not after.deliveries.has(item)
  })

  erased_on_arrival
    and erased_on_passing
    and after.deliveries.all_changes(before.deliveries, (item, _, later) => {
      if later is not none {
        return before.recipient(item) is some(party) and is_recipient(before, item, party)
      }

      passes_on(before, after, item) or after.holder(item) != before.holder(item)
    })
}

fn only_holder_marks(before: State, after: State, caller: Str, is_historian: Bool) -> Bool {
  after.deliveries.all_changes(before.deliveries, (item, _, later) => {
    delivery = later else return true
    delivery.mark == before.delivery(item).mark
      or (is_party(before, caller, is_historian, before.holder(item))
        and delivery.mark is not :unmarked)
  })
}

fn only_own_notes(before: State, after: State, caller: Str, is_historian: Bool) -> Bool {
  after.deliveries.all_changes(before.deliveries, (item, _, new_row) => {
    (earlier, later) = (before.delivery(item), new_row else return true)
    from_sender = is_party(before, caller, is_historian, before.holder(item))
    from_recipient =
      before.recipient(item) is some(party) and is_party(before, caller, is_historian, party)
    (from_sender or later.senders_note == earlier.senders_note)
      and (from_recipient or later.recipients_note == earlier.recipients_note)
  })
}

fn stays_while_sent(before: State, after: State) -> Bool {
  after.custody.all_changes(before.custody, (item, earlier, _) => {
    earlier?.is_accepted != true
      or not passes_on(before, after, item)
      or before.delivery(item).mark is not :sent
  })
}
