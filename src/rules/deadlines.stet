// A keeper's 21 days, the historian's later date, and lapsing.
part of state

fn rules_for_deadlines(before: State, after: State, edit tx: saved_state.Tx, is_the_draw: Bool) {
  (now, is_historian) = (tx.now, roles.is_historian(tx.role))

  kept_dates = tx.keeps_rule(
    "only the historian sets a deadline, and it doesn't pass on with the item",
    is_the_draw or only_historian_extends(before, after, is_historian),
  )
  proved require kept_dates

  kept_date_limits = tx.keeps_rule(
    "a deadline is set within 90 days, for an enabled keeper with time left, who keeps their 21 days",
    is_the_draw or extends_within_limits(before, after, tx.members, now),
  )
  proved require kept_date_limits

  kept_week = tx.keeps_rule(
    "a keeper's deadline is never brought forward to less than seven days away",
    is_the_draw or leaves_a_week_to_answer(before, after, now),
  )
  proved require kept_week

  kept_in_time = tx.keeps_rule(
    "an item that's overdue can only lapse, and no other is said to have",
    is_the_draw or lapses_when_overdue(before, after, now),
  )
  proved require kept_in_time

  kept_disabled = tx.keeps_rule(
    "nothing lapses while its keeper's account is disabled",
    is_the_draw or spares_the_disabled(before, after, tx.members, now),
  )
  proved require kept_disabled

  kept_fresh_start = tx.keeps_rule(
    "only the historian starts someone's 21 days afresh, and they start then",
    after.enabled_at.all_changes(before.enabled_at, (_, _, later) => is_historian and later == now),
  )
  proved require kept_fresh_start

  kept_alarms = tx.keeps_rule(
    "an alarm isn't removed before its deadline",
    after.alarms.all_changes(
      before.alarms,
      (deadline, _, later) => later is not none or deadline <= now,
    ),
  )
  proved require kept_alarms

  kept_limit = tx.keeps_rule(
    "the time limit begins once, and isn't backdated",
    after.limit_began_at == before.limit_began_at
      or (before.limit_began_at is none and after.limit_began_at == now),
  )
  proved require kept_limit
}

// ## When a keeper's time is up

// This doesn't use `State.deadline`, so that a mistake in that would break a rule.
fn is_out_of_time(db: State, held: Custody, now: Moment) -> Bool {
  has_had_21_days(db, held, now) and now >= (held.extended_to else now)
}

fn has_had_21_days(db: State, held: Custody, now: Moment) -> Bool {
  not held.is_accepted
    and now >= held.since + 24h * 21
    and db.limit_began_at is some(began_at)
    and now >= began_at + 24h * 21
    and held.keeper is some(keeper)
    and now >= (db.enabled_at.get(keeper) else held.since) + 24h * 21
}

fn lapses_when_overdue(before: State, after: State, now: Moment) -> Bool {
  after.custody.all_changes(before.custody, (_, old_row, new_row) => {
    (some(earlier), some(later)) = (old_row, new_row) else return false
    if not is_out_of_time(before, earlier, now) { return later.lapsed == earlier.lapsed }
    earlier.keeper is some(silent)
      and later.keeper != silent
      and later.lapsed == earlier.lapsed + [silent]
  })
}

fn spares_the_disabled(
  before: State,
  after: State,
  accounts: members.Members,
  now: Moment,
) -> Bool {
  after.custody.all_old_rows(before.custody, held => {
    if not is_out_of_time(before, held, now) { return true }
    account = before.account_of(held.keeper else return true) else return true
    accounts.get(account)?.disabled != true
  })
}

// ## The historian's date

fn only_historian_extends(before: State, after: State, is_historian: Bool) -> Bool {
  after.custody.all_changes(before.custody, (_, old_row, new_row) => {
    (some(earlier), some(later)) = (old_row, new_row) else return false
    if later.keeper != earlier.keeper { return later.extended_to is none }
    is_historian or later.extended_to == earlier.extended_to
  })
}

fn extends_within_limits(
  before: State,
  after: State,
  accounts: members.Members,
  now: Moment,
) -> Bool {
  after.custody.all_changes(before.custody, (_, old_row, new_row) => {
    (some(earlier), some(later)) = (old_row, new_row) else return false
    if later.keeper != earlier.keeper or later.extended_to == earlier.extended_to { return true }
    later.extended_to is some(deadline)
      and now < deadline <= now + 24h * 90
      and has_had_21_days(before, earlier, deadline)
      and not is_out_of_time(before, earlier, now)
      and not before.is_keeper_disabled(earlier, accounts)
  })
}

// If a keeper's time now ends within a week, it would have ended by then anyway.
fn leaves_a_week_to_answer(before: State, after: State, now: Moment) -> Bool {
  after.custody.all_changes(before.custody, (_, old_row, new_row) => {
    (some(earlier), some(later)) = (old_row, new_row) else return false
    deadline = after.deadline(later) else return true
    later.keeper != earlier.keeper
      or deadline >= now + 24h * 7
      or is_out_of_time(before, earlier, deadline)
  })
}
