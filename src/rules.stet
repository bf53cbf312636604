// The rules that every change has to follow, whichever mutation, job or sign-up makes it. If one is
// broken, nothing is saved. Those with a `proved require` are also proved of every change.
part of state

pub State is saved_state.Stored {
  keeps_members = true
  keeps_jobs = true
  keeps_files = true
  staff_role = Role.historian.rank()  // The lowest rank for an export that takes `Staff`.

  fn rules(before: State, after: State, edit tx: saved_state.Tx) {
    (caller, now, is_historian) = (tx.user_id, tx.now, roles.is_historian(tx.role))
    is_the_draw = makes_the_draw(before, after, now)

    kept_records = tx.keeps_rule(
      "only the historian records the tree, the items and the closing time",
      is_historian or same_records(before, after),
    )
    proved require kept_records

    kept_numbers =
      tx.keeps_rule("an item's number is never used again", only_new_numbers(before, after))
    proved require kept_numbers

    kept_small_copies = tx.keeps_rule(
      "a small copy changes only when its photograph does",
      small_copies_follow_photos(before, after),
    )
    proved require kept_small_copies

    kept_places = tx.keeps_rule(
      "only the historian gives out places",
      is_historian or same_places(before, after),
    )
    proved require kept_places

    kept_people = tx.keeps_rule(
      "nobody leaves the tree while an account has their place",
      only_unplaced_removed(before, after),
    )
    proved require kept_people

    kept_entries = tx.keeps_rule(
      "nobody confirms a descent or ranks for someone else",
      only_own_entry(before, after, caller),
    )
    proved require kept_entries

    kept_frozen = tx.keeps_rule(
      "everything freezes when entries close",
      not before.is_closed(now) or (same_records(before, after) and same_entries(before, after)),
    )
    proved require kept_frozen

    kept_notice = tx.keeps_rule(
      "entries close sooner only with notice, or once everyone has entered",
      shuts_nobody_out(before, after, now),
    )
    proved require kept_notice

    kept_opening =
      tx.keeps_rule("entries open with three days to run", leaves_time_to_enter(before, after, now))
    proved require kept_opening

    kept_listed = tx.keeps_rule(
      "while entries are open, each change to the tree, the items or the places is listed",
      not before.is_open(now) or lists_each_change(before, after),
    )
    proved require kept_listed

    kept_list = tx.keeps_rule(
      "the list of changes is only added to, by a historian, in her own name and at the time",
      only_adds_to_list(before, after, caller, now, is_historian),
    )
    proved require kept_list

    kept_time_left = tx.keeps_rule(
      "a weighty change leaves three days before entries close",
      not before.is_open(now) or leaves_time_to_object(before, after, now),
    )
    proved require kept_time_left

    kept_time_given = tx.keeps_rule(
      "the closing time isn't brought within three days of a weighty change",
      keeps_time_to_object(before, after),
    )
    proved require kept_time_given

    kept_mailed = tx.keeps_rule(
      "nobody who is signed in can mark a change as mailed",
      caller.is_empty() or after.mailed.all_changes(before.mailed, (_, _, _) => false),
    )
    proved require kept_mailed

    kept_seed = tx.keeps_rule("the sealed seed never changes", same_seed(before, after))
    proved require kept_seed

    kept_seal = tx.keeps_rule("the seal fits the sealed seed", seals_its_seed(before, after))
    proved require kept_seal

    kept_draw = tx.keeps_rule(
      "the draw is made once, after entries close",
      is_the_draw or same_result(before, after),
    )
    proved require kept_draw

    kept_published = tx.keeps_rule(
      "the seed that's published is the one that was sealed",
      not is_the_draw or after.draw()?.made?.seed == sealed_seed(before),
    )
    proved require kept_published

    due = if is_the_draw { due_turns(before, now) } else { [] }
    kept_record = tx.keeps_rule(
      "the record is the draw that the seed and the rankings give",
      not is_the_draw or records_the_draw(before, after, due),
    )
    proved require kept_record

    kept_winners = tx.keeps_rule(
      "an item's first keeper is whoever won it",
      not is_the_draw or gives_items_to_winners(before, after, due, now),
    )
    proved require kept_winners

    kept_keepers = tx.keeps_rule(
      "only its keeper accepts or declines an item, until their time is up",
      is_the_draw or only_own_custody(before, after, caller, now),
    )
    proved require kept_keepers

    kept_dates = tx.keeps_rule(
      "only the historian sets a deadline, and it doesn't pass on with the item",
      is_the_draw or only_historian_extends(before, after, is_historian),
    )
    proved require kept_dates

    kept_date_limits = tx.keeps_rule(
      "a deadline is set within 90 days, for an enabled keeper with time left, who keeps their 21 days",
      is_the_draw or extends_within_limits(before, after, tx.members, now),
    )
    proved require kept_date_limits

    kept_week = tx.keeps_rule(
      "a keeper's deadline is never brought forward to less than seven days away",
      is_the_draw or leaves_a_week_to_answer(before, after, now),
    )
    proved require kept_week

    kept_in_time = tx.keeps_rule(
      "an item that's overdue can only lapse, and no other is said to have",
      is_the_draw or lapses_when_overdue(before, after, now),
    )
    proved require kept_in_time

    kept_disabled = tx.keeps_rule(
      "nothing lapses while its keeper's account is disabled",
      is_the_draw or spares_the_disabled(before, after, tx.members, now),
    )
    proved require kept_disabled

    kept_fresh_start = tx.keeps_rule(
      "only the historian starts someone's 21 days afresh, and they start then",
      after.enabled_at.all_changes(
        before.enabled_at,
        (_, _, later) => is_historian and later == now,
      ),
    )
    proved require kept_fresh_start

    kept_alarms = tx.keeps_rule(
      "an alarm isn't removed before its deadline",
      after.alarms.all_changes(
        before.alarms,
        (deadline, _, later) => later is not none or deadline <= now,
      ),
    )
    proved require kept_alarms

    kept_limit = tx.keeps_rule(
      "the time limit begins once, and isn't backdated",
      after.limit_began_at == before.limit_began_at
        or (before.limit_began_at is none and after.limit_began_at == now),
    )
    proved require kept_limit

    kept_declined = tx.keeps_rule(
      "an item never returns to an earlier keeper",
      is_the_draw or never_returns(before, after),
    )
    proved require kept_declined

    kept_succession = tx.keeps_rule(
      "an item passes to the next person drawn, whose 21 days start then",
      is_the_draw or passes_to_next(before, after, now),
    )
    proved require kept_succession

    kept_holders = tx.keeps_rule(
      "an original changes hands only when its recipient confirms it",
      only_recipient_confirms(before, after, caller, is_historian, now),
    )
    proved require kept_holders

    kept_deliveries = tx.keeps_rule(
      "a delivery lasts from when there's a recipient until the item arrives or passes on",
      is_the_draw or deliveries_end_on_time(before, after),
    )
    proved require kept_deliveries

    kept_marks = tx.keeps_rule(
      "only whoever has an original marks it as sent, and the first mark is remembered",
      only_holder_marks(before, after, caller, is_historian),
    )
    proved require kept_marks

    kept_notes = tx.keeps_rule(
      "only the recipient and the sender write a handover's notes, each their own",
      only_own_notes(before, after, caller, is_historian),
    )
    proved require kept_notes

    kept_on_the_way = tx.keeps_rule(
      "an item isn't given up while it's marked as sent",
      is_the_draw or stays_while_sent(before, after),
    )
    proved require kept_on_the_way

    kept_words =
      tx.keeps_rule("nobody writes in another's name", only_own_words(before, after, caller))
    proved require kept_words

    kept_messages = tx.keeps_rule(
      "only the historian erases a message",
      is_historian
        or after.messages.all_changes(before.messages, (_, _, later) => later is not none),
    )
    proved require kept_messages

    kept_answers = tx.keeps_rule(
      "only whoever holds an item answers a request for a copy",
      only_holder_answers(before, after, caller, is_historian),
    )
    proved require kept_answers

    kept_one_answer =
      tx.keeps_rule("a request for a copy is answered once", answers_only_waiting(before, after))
    proved require kept_one_answer

    kept_requests = tx.keeps_rule(
      "a request is erased only by its asker, or once it's settled and the item passes on",
      only_settled_erased(before, after, caller),
    )
    proved require kept_requests

    kept_replies = tx.keeps_rule(
      "an answered request doesn't pass on with the item",
      is_the_draw or leaves_no_answers(before, after),
    )
    proved require kept_replies

    kept_copy_mails = tx.keeps_rule(
      "only the asker notes a mail about a request, and only an answer erases the note",
      remembers_copy_mail(before, after, caller, now),
    )
    proved require kept_copy_mails

    kept_names = tx.keeps_rule(
      "only the historian names someone else",
      is_historian or only_own_name(before, after, caller),
    )
    proved require kept_names

    tx.guard_rule(
      "everyone descends from the shared ancestors",
      same_tree(before, after) or after.tree().is_sound(),
    )
  }
}

// ## The draw

fn shuts_nobody_out(before: State, after: State, now: Moment) -> Bool {
  (some(earlier), some(later)) = (before.draw(), after.draw()) else return true
  later.closes_at >= earlier.closes_at
    or later.closes_at >= now + 72h
    or before.entrants().size >= before.places.size()
}

fn leaves_time_to_enter(before: State, after: State, now: Moment) -> Bool {
  (none, some(opened)) = (before.draw(), after.draw()) else return true
  opened.closes_at >= now + 72h
}

fn makes_the_draw(before: State, after: State, now: Moment) -> Bool {
  before.draw()?.made is none and after.draw()?.made is not none and before.is_closed(now)
}

fn sealed_seed(db: State) -> Text? { (try db.draw()).seed.read(private_rows.read_as(seed_owner)) }

// This is about the change that opens entries, since neither can change after that.
fn seals_its_seed(before: State, after: State) -> Bool {
  (none, some(opened)) = (before.draw(), after.draw()) else return true
  sealed_seed(after) is some(seed) and opened.seal == seal_of(seed)
}

fn due_turns(db: State, now: Moment) -> List<Turn> {
  sealed = access.unseal(db, now) else return []
  lottery.draw(sealed.seed, sealed.entries)
}

fn records_the_draw(before: State, after: State, due: [Turn]) -> Bool {
  has_each_turn = every index, turn in due { after.turns.get(index) == turn }
  has_each_turn and after.turns.all_changes(before.turns, (index, _, _) => 0 <= index < due.size)
}

fn gives_items_to_winners(before: State, after: State, due: [Turn], now: Moment) -> Bool {
  winners_keep = due.all(turn => {
    :won(item) = turn.outcome else return true
    after.custody.get(item) == Custody { keeper: turn.line.last(), since: now }
  })

  winners_keep and after.custody.all_changes(before.custody, (item, _, _) => {
    due.any(turn => turn.outcome == :won(item))
  })
}

// ## The list of changes

fn lists_each_change(before: State, after: State) -> Bool {
  lists_people = after.people.all_changes(before.people, (number, earlier, later) => {
    newly_lists(before, after, :person(number, earlier, later))
  })

  lists_descriptions = after.items.all_changes(before.items, (number, earlier, later) => {
    earlier?.description == later?.description
      or newly_lists(before, after, :item(number, earlier?.description, later?.description))
  })

  lists_photographs = after.items.all_changes(before.items, (number, earlier, later) => {
    item = later else return true
    earlier?.photo == item.photo
      or newly_lists(before, after, :photograph(number, item.description.title, item.photo_version))
  })

  lists_places = after.places.all_changes(before.places, (_, earlier, later) => {
    if earlier?.person == later?.person { return true }
    if earlier is some(lost) and not newly_lists(before, after, :place_taken_back(lost.person)) {
      return false
    }

    given = later else return true
    newly_lists(before, after, :place_given(given.person))
  })

  lists_people and lists_descriptions and lists_photographs and lists_places
}

fn newly_lists(before: State, after: State, change: Change) -> Bool {
  not after.changes.all_changes(before.changes, (_, _, later) => later?.change != change)
}

fn only_adds_to_list(
  before: State,
  after: State,
  caller: Str,
  now: Moment,
  is_historian: Bool,
) -> Bool {
  after.changes.all_changes(before.changes, (_, earlier, later) => {
    is_historian
      and earlier is none
      and later is some(listed)
      and listed.account == caller
      and listed.at == now
  })
}

// Only the list shows that an account was disabled, so this goes by that as well as the rows.
fn leaves_time_to_object(before: State, after: State, now: Moment) -> Bool {
  is_light = after.people.all_old_rows(before.people, _ => false)
    and after.items.all_changes(before.items, (_, _, _) => false)
    and after.places.all_changes(
      before.places,
      (_, earlier, later) => earlier is none or earlier?.person == later?.person,
    )
    and after.changes.all_changes(
      before.changes,
      (_, _, later) => later is some(listed) and only_adds(listed.change),
    )

  is_light or (after.draw() is some(draw) and draw.closes_at >= now + 72h)
}

fn keeps_time_to_object(before: State, after: State) -> Bool {
  (some(earlier), some(later)) = (before.draw(), after.draw()) else return true
  later.closes_at >= earlier.closes_at or after.changes.all().values().all(listed => {
    only_adds(listed.change) or later.closes_at >= listed.at + 72h
  })
}

table only_adds(change: Change) -> Bool {
  :person(_, none, _) => true
  :place_given(_)     => true
  else                => false
}

// ## What a change leaves alone

fn same_tree(before: State, after: State) -> Bool {
  after.people.all_changes(before.people, (_, _, _) => false)
}

fn same_records(before: State, after: State) -> Bool {
  same_tree(before, after)
    and after.items.all_changes(before.items, (_, _, _) => false)
    and after.draw()?.closes_at == before.draw()?.closes_at
}

// A removed item's number stays in the saved rankings, so whoever ranked it could win an item that
// took that number.
fn only_new_numbers(before: State, after: State) -> Bool {
  before.last_item <= after.last_item
    and after.items.all_changes(before.items, (number, earlier, _) => {
      earlier is not none or before.last_item < number <= after.last_item
    })
}

// Only the photograph goes on the list of changes, so its copy could otherwise be swapped unseen.
fn small_copies_follow_photos(before: State, after: State) -> Bool {
  after.items.all_changes(before.items, (_, earlier, later) => {
    item = later else return true
    earlier?.small_copy == item.small_copy or earlier?.photo != item.photo
  })
}

fn same_places(before: State, after: State) -> Bool {
  after.places.all_changes(before.places, (_, earlier, later) => earlier?.person == later?.person)
}

fn only_unplaced_removed(before: State, after: State) -> Bool {
  after.people.all_changes(before.people, (number, _, later) => {
    later is not none or after.account_of(number) is none
  })
}

// A latecomer can still be given a place, to see the papers and ask for copies.
fn same_entries(before: State, after: State) -> Bool {
  same_descents = after.places.all_changes(before.places, (_, earlier, later) => {
    earlier?.confirmed_line is none and later?.confirmed_line is none
  })

  same_descents and after.rankings.all_changes(before.rankings, (_, _, _) => false)
}

fn same_seed(before: State, after: State) -> Bool {
  after.draws.all_changes(before.draws, (_, earlier, later) => {
    sealed = earlier else return true
    later is some(draw) and draw.seed == sealed.seed and draw.seal == sealed.seal
  })
}

fn same_result(before: State, after: State) -> Bool {
  after.turns.all_changes(before.turns, (_, _, _) => false)
    and after.draw()?.made == before.draw()?.made
}

// ## Whose rows it touches

fn only_own_entry(before: State, after: State, caller: Str) -> Bool {
  only_own_descent = after.places.all_changes(before.places, (account, earlier, later) => {
    is_unconfirmed = earlier?.confirmed_line is none and later?.confirmed_line is none
    account == caller or later is none or is_unconfirmed
  })

  only_own_ranking = after.rankings.all_changes(before.rankings, (account, _, later) => {
    account == caller and (later is none or later?.owner == account)
  })

  only_own_descent and only_own_ranking
}

fn only_own_name(before: State, after: State, caller: Str) -> Bool {
  after.names.all_changes(before.names, (account, _, _) => account == caller)
}

fn only_own_words(before: State, after: State, caller: Str) -> Bool {
  only_own_message = after.messages.all_changes(
    before.messages,
    (account, _, later) => account == caller or later is none,
  )
  only_own_request = after.copy_requests.all_changes(
    before.copy_requests,
    (key, earlier, later) => {
      key.1 == caller or later is none or later?.note == earlier?.note
    },
  )

  only_own_message and only_own_request
}

// ## Keepers

fn only_own_custody(before: State, after: State, caller: Str, now: Moment) -> Bool {
  after.custody.all_changes(before.custody, (_, earlier, later) => {
    held = earlier else return false
    is_out_of_time(before, held, now)
      or later == Custody { ..held, extended_to: later?.extended_to }
      or (before.places.get(caller) is some(place) and held.keeper == place.person)
  })
}

// This doesn't use `State.deadline`, so that a mistake in that would break a rule.
fn is_out_of_time(db: State, held: Custody, now: Moment) -> Bool {
  has_had_21_days(db, held, now) and now >= (held.extended_to else now)
}

fn has_had_21_days(db: State, held: Custody, now: Moment) -> Bool {
  not held.is_accepted
    and now >= held.since + 24h * 21
    and db.limit_began_at is some(began_at)
    and now >= began_at + 24h * 21
    and held.keeper is some(keeper)
    and now >= (db.enabled_at.get(keeper) else held.since) + 24h * 21
}

fn only_historian_extends(before: State, after: State, is_historian: Bool) -> Bool {
  after.custody.all_changes(before.custody, (_, old_row, new_row) => {
    (some(earlier), some(later)) = (old_row, new_row) else return false
    if later.keeper != earlier.keeper { return later.extended_to is none }
    is_historian or later.extended_to == earlier.extended_to
  })
}

fn extends_within_limits(
  before: State,
  after: State,
  accounts: members.Members,
  now: Moment,
) -> Bool {
  after.custody.all_changes(before.custody, (_, old_row, new_row) => {
    (some(earlier), some(later)) = (old_row, new_row) else return false
    if later.keeper != earlier.keeper or later.extended_to == earlier.extended_to { return true }
    later.extended_to is some(deadline)
      and now < deadline <= now + 24h * 90
      and has_had_21_days(before, earlier, deadline)
      and not is_out_of_time(before, earlier, now)
      and not before.is_keeper_disabled(earlier, accounts)
  })
}

// If a keeper's time now ends within a week, it would have ended by then anyway.
fn leaves_a_week_to_answer(before: State, after: State, now: Moment) -> Bool {
  after.custody.all_changes(before.custody, (_, old_row, new_row) => {
    (some(earlier), some(later)) = (old_row, new_row) else return false
    deadline = after.deadline(later) else return true
    later.keeper != earlier.keeper
      or deadline >= now + 24h * 7
      or is_out_of_time(before, earlier, deadline)
  })
}

fn lapses_when_overdue(before: State, after: State, now: Moment) -> Bool {
  after.custody.all_changes(before.custody, (_, old_row, new_row) => {
    (some(earlier), some(later)) = (old_row, new_row) else return false
    if not is_out_of_time(before, earlier, now) { return later.lapsed == earlier.lapsed }
    earlier.keeper is some(silent)
      and later.keeper != silent
      and later.lapsed == earlier.lapsed + [silent]
  })
}

fn spares_the_disabled(
  before: State,
  after: State,
  accounts: members.Members,
  now: Moment,
) -> Bool {
  after.custody.all_old_rows(before.custody, held => {
    if not is_out_of_time(before, held, now) { return true }
    account = before.account_of(held.keeper else return true) else return true
    accounts.get(account)?.disabled != true
  })
}

fn never_returns(before: State, after: State) -> Bool {
  after.custody.all_changes(before.custody, (_, old_row, new_row) => {
    (some(earlier), some(later)) = (old_row, new_row) else return false
    if later.keeper == earlier.keeper { return later.former_keepers == earlier.former_keepers }
    if later.keeper is some(next) and later.former_keepers.has(next) { return false }
    earlier.keeper is some(last) and later.former_keepers == earlier.former_keepers + [last]
  })
}

fn passes_to_next(before: State, after: State, now: Moment) -> Bool {
  if after.custody.all_changes(before.custody, (item, _, _) => not passes_on(before, after, item)) {
    return true
  }

  sealed = access.unseal(before, now) else return false
  record = before.turns.all().values()
  after.custody.all_changes(before.custody, (item, old_row, new_row) => {
    (some(earlier), some(later)) = (old_row, new_row) else return false
    if later.keeper == earlier.keeper { return true }
    due = next_keeper(record, sealed.entries, item, later.former_keepers)
    later.keeper == due and not later.is_accepted and later.since == now
  })
}

// ## Handing over

fn is_party(db: State, caller: Str, is_historian: Bool, party: Party) -> Bool {
  :relative(person) = party else return is_historian
  db.places.get(caller)?.person == person
}

// This doesn't use `State.recipient`, so that a mistake in that would break a rule.
fn is_recipient(db: State, item: Int, party: Party) -> Bool {
  held = db.custody.get(item) else return false
  if party == (db.arrivals.get(item)?.holder else :historian) { return false }
  :relative(person) = party else return held.keeper is none
  held.keeper == person and held.is_accepted
}

fn only_recipient_confirms(
  before: State,
  after: State,
  caller: Str,
  is_historian: Bool,
  now: Moment,
) -> Bool {
  after.arrivals.all_changes(before.arrivals, (item, _, later) => {
    later is some(arrival)
      and is_recipient(before, item, arrival.holder)
      and is_party(before, caller, is_historian, arrival.holder)
      and arrival.at == now
  })
}

fn deliveries_end_on_time(before: State, after: State) -> Bool {
  erased_on_arrival =
    after.arrivals.all_changes(before.arrivals, (item, _, _) => not after.deliveries.has(item))
  erased_on_passing = after.custody.all_changes(before.custody, (item, _, _) => {
    not passes_on(before, after, item) or not after.deliveries.has(item)
  })

  erased_on_arrival
    and erased_on_passing
    and after.deliveries.all_changes(before.deliveries, (item, _, later) => {
      if later is not none {
        return before.recipient(item) is some(party) and is_recipient(before, item, party)
      }

      passes_on(before, after, item) or after.holder(item) != before.holder(item)
    })
}

fn only_holder_marks(before: State, after: State, caller: Str, is_historian: Bool) -> Bool {
  after.deliveries.all_changes(before.deliveries, (item, _, later) => {
    delivery = later else return true
    delivery.mark == before.delivery(item).mark
      or (is_party(before, caller, is_historian, before.holder(item))
        and delivery.mark is not :unmarked)
  })
}

fn only_own_notes(before: State, after: State, caller: Str, is_historian: Bool) -> Bool {
  after.deliveries.all_changes(before.deliveries, (item, _, new_row) => {
    (earlier, later) = (before.delivery(item), new_row else return true)
    from_sender = is_party(before, caller, is_historian, before.holder(item))
    from_recipient =
      before.recipient(item) is some(party) and is_party(before, caller, is_historian, party)
    (from_sender or later.senders_note == earlier.senders_note)
      and (from_recipient or later.recipients_note == earlier.recipients_note)
  })
}

fn stays_while_sent(before: State, after: State) -> Bool {
  after.custody.all_changes(before.custody, (item, earlier, _) => {
    earlier?.is_accepted != true
      or not passes_on(before, after, item)
      or before.delivery(item).mark is not :sent
  })
}

// ## Requests for copies

fn only_holder_answers(before: State, after: State, caller: Str, is_historian: Bool) -> Bool {
  after.copy_requests.all_changes(before.copy_requests, (key, _, later) => {
    request = later else return true
    if request.stage is :waiting { return key.1 == caller and request.reply.is_empty() }
    keeper = before.custody.get(key.0)?.keeper else return is_historian
    before.places.get(caller)?.person == keeper
  })
}

fn answers_only_waiting(before: State, after: State) -> Bool {
  after.copy_requests.all_changes(before.copy_requests, (_, earlier, later) => {
    later is none or later?.stage == :waiting or earlier?.stage == :waiting
  })
}

fn passes_on(before: State, after: State, item: Int) -> Bool {
  after.custody.get(item)?.keeper != before.custody.get(item)?.keeper
}

// A request is settled if it has been answered, or if its asker now keeps the original.
fn only_settled_erased(before: State, after: State, caller: Str) -> Bool {
  after.copy_requests.all_changes(before.copy_requests, (key, earlier, later) => {
    (item, asker) = key
    if later is not none or asker == caller { return true }
    has_original =
      after.places.get(asker) is some(place) and after.custody.get(item)?.keeper == place.person
    passes_on(before, after, item) and (earlier?.stage != :waiting or has_original)
  })
}

// Otherwise whoever holds the item next could read the last keeper's replies.
fn leaves_no_answers(before: State, after: State) -> Bool {
  after.custody.all_changes(before.custody, (item, _, _) => {
    not passes_on(before, after, item)
      or after.copy_requests.all().under(item).values().all(request => request.stage is :waiting)
  })
}

fn remembers_copy_mail(before: State, after: State, caller: Str, now: Moment) -> Bool {
  after.copy_mails.all_changes(before.copy_mails, (key, _, later) => {
    if later is some(mail) { return key.1 == caller and mail.at == now }
    after.copy_requests.get(key) is some(request) and request.stage is not :waiting
  })
}
