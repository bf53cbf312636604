// The rules that every change has to follow, whichever mutation, job or sign-up makes it. If one is
// broken, nothing is saved. Those with a `proved require` are also proved of every change.
//
// Each subject has a file in rules/, with its rules and their helpers, and its tests beside it.
part of state

pub State is saved_state.Stored {
  keeps_members = true
  keeps_jobs = true
  keeps_files = true
  staff_role = Role.historian.rank()  // The lowest rank for an export that takes `Staff`.

  fn rules(before: State, after: State, edit tx: saved_state.Tx) {
    // The change that makes the draw gives each item its first keeper. Its own rules cover that, so
    // those about passing an item on let it through.
    is_the_draw = makes_the_draw(before, after, tx.now)

    rules_for_records(before, after, edit tx)
    rules_for_entries(before, after, edit tx)
    rules_for_objections(before, after, edit tx)
    rules_for_draw(before, after, edit tx, is_the_draw)

    // This rule of the draw's stays here, since a function hands its helpers' `proved require`
    // lines on to its callers only if it has one of its own. Without one, none of the rules is
    // proved.
    kept_draw = tx.keeps_rule(
      "the draw is made once, after entries close",
      is_the_draw or same_result(before, after),
    )
    proved require kept_draw

    rules_for_keepers(before, after, edit tx, is_the_draw)
    rules_for_deadlines(before, after, edit tx, is_the_draw)
    rules_for_handovers(before, after, edit tx, is_the_draw)
    rules_for_words(before, after, edit tx)
    rules_for_copies(before, after, edit tx, is_the_draw)
  }
}
