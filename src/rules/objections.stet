// The list of changes, and the family's three days to object to a weighty one.
part of state

fn rules_for_objections(before: State, after: State, edit tx: saved_state.Tx) {
  (caller, now, is_historian) = (tx.user_id, tx.now, roles.is_historian(tx.role))

  kept_listed = tx.keeps_rule(
    "while entries are open, each change to the tree, the items or the places is listed",
    not before.is_open(now) or lists_each_change(before, after),
  )
  proved require kept_listed

  kept_list = tx.keeps_rule(
    "the list of changes is only added to, by a historian, in her own name and at the time",
    only_adds_to_list(before, after, caller, now, is_historian),
  )
  proved require kept_list

  kept_time_left = tx.keeps_rule(
    "a weighty change leaves three days before entries close",
    not before.is_open(now) or leaves_time_to_object(before, after, now),
  )
  proved require kept_time_left

  kept_time_given = tx.keeps_rule(
    "the closing time isn't brought within three days of a weighty change",
    keeps_time_to_object(before, after),
  )
  proved require kept_time_given

  kept_mailed = tx.keeps_rule(
    "nobody who is signed in can mark a change as mailed",
    caller.is_empty() or after.mailed.all_changes(before.mailed, (_, _, _) => false),
  )
  proved require kept_mailed
}

fn lists_each_change(before: State, after: State) -> Bool {
  lists_people = after.people.all_changes(before.people, (number, earlier, later) => {
    newly_lists(before, after, :person(number, earlier, later))
  })

  lists_descriptions = after.items.all_changes(before.items, (number, earlier, later) => {
    earlier?.description == later?.description
      or newly_lists(before, after, :item(number, earlier?.description, later?.description))
  })

  lists_photographs = after.items.all_changes(before.items, (number, earlier, later) => {
    item = later else return true
    earlier?.photo == item.photo
      or newly_lists(before, after, :photograph(number, item.description.title, item.photo_version))
  })

  lists_places = after.places.all_changes(before.places, (_, earlier, later) => {
    if earlier?.person == later?.person { return true }
    if earlier is some(lost) and not newly_lists(before, after, :place_taken_back(lost.person)) {
      return false
    }

    given = later else return true
    newly_lists(before, after, :place_given(given.person))
  })

  lists_people and lists_descriptions and lists_photographs and lists_places
}

fn newly_lists(before: State, after: State, change: Change) -> Bool {
  not after.changes.all_changes(before.changes, (_, _, later) => later?.change != change)
}

fn only_adds_to_list(
  before: State,
  after: State,
  caller: Str,
  now: Moment,
  is_historian: Bool,
) -> Bool {
  after.changes.all_changes(before.changes, (_, earlier, later) => {
    is_historian
      and earlier is none
      and later is some(listed)
      and listed.account == caller
      and listed.at == now
  })
}

// Only the list shows that an account was disabled, so this goes by that as well as the rows.
fn leaves_time_to_object(before: State, after: State, now: Moment) -> Bool {
  is_light = after.people.all_old_rows(before.people, _ => false)
    and after.items.all_changes(before.items, (_, _, _) => false)
    and after.places.all_changes(
      before.places,
      (_, earlier, later) => earlier is none or earlier?.person == later?.person,
    )
    and after.changes.all_changes(
      before.changes,
      (_, _, later) => later is some(listed) and only_adds(listed.change),
    )

  is_light or (after.draw() is some(draw) and draw.closes_at >= now + 72h)
}

fn keeps_time_to_object(before: State, after: State) -> Bool {
  (some(earlier), some(later)) = (before.draw(), after.draw()) else return true
  later.closes_at >= earlier.closes_at or after.changes.all().values().all(listed => {
    only_adds(listed.change) or later.closes_at >= listed.at + 72h
  })
}

// This restates `changes.is_weighty` on purpose, so that a mistake in that would break a rule.
table only_adds(change: Change) -> Bool {
  :person(_, none, _) => true
  :place_given(_)     => true
  else                => false
}
