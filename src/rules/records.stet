// The tree, the catalog, and who has which place.
part of state

fn rules_for_records(before: State, after: State, edit tx: saved_state.Tx) {
  is_historian = roles.is_historian(tx.role)

  kept_records = tx.keeps_rule(
    "only the historian records the tree, the items and the closing time",
    is_historian or same_records(before, after),
  )
  proved require kept_records

  kept_numbers =
    tx.keeps_rule("an item's number is never used again", only_new_numbers(before, after))
  proved require kept_numbers

  kept_small_copies = tx.keeps_rule(
    "a small copy changes only when its photograph does",
    small_copies_follow_photos(before, after),
  )
  proved require kept_small_copies

  kept_places =
    tx.keeps_rule("only the historian gives out places", is_historian or same_places(before, after))
  proved require kept_places

  kept_people = tx.keeps_rule(
    "nobody leaves the tree while an account has their place",
    only_unplaced_removed(before, after),
  )
  proved require kept_people

  tx.guard_rule(
    "everyone descends from the shared ancestors",
    same_tree(before, after) or after.tree().is_sound(),
  )
}

fn same_tree(before: State, after: State) -> Bool {
  after.people.all_changes(before.people, (_, _, _) => false)
}

fn same_records(before: State, after: State) -> Bool {
  same_tree(before, after)
    and after.items.all_changes(before.items, (_, _, _) => false)
    and after.draw()?.closes_at == before.draw()?.closes_at
}

// A removed item's number stays in the saved rankings, so whoever ranked it could win an item that
// took that number.
fn only_new_numbers(before: State, after: State) -> Bool {
  before.last_item <= after.last_item
    and after.items.all_changes(before.items, (number, earlier, _) => {
      earlier is not none or before.last_item < number <= after.last_item
    })
}

// Only the photograph goes on the list of changes, so its copy could otherwise be swapped unseen.
fn small_copies_follow_photos(before: State, after: State) -> Bool {
  after.items.all_changes(before.items, (_, earlier, later) => {
    item = later else return true
    earlier?.small_copy == item.small_copy or earlier?.photo != item.photo
  })
}

fn same_places(before: State, after: State) -> Bool {
  after.places.all_changes(before.places, (_, earlier, later) => earlier?.person == later?.person)
}

fn only_unplaced_removed(before: State, after: State) -> Bool {
  after.people.all_changes(before.people, (number, _, later) => {
    later is not none or after.account_of(number) is none
  })
}
