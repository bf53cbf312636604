// The sealed seed, and the draw that it gives. The rule that it's made once is in `State.rules`.
part of state

fn rules_for_draw(before: State, after: State, edit tx: saved_state.Tx, is_the_draw: Bool) {
  kept_seed = tx.keeps_rule("the sealed seed never changes", same_seed(before, after))
  proved require kept_seed

  kept_seal = tx.keeps_rule("the seal fits the sealed seed", seals_its_seed(before, after))
  proved require kept_seal

  kept_published = tx.keeps_rule(
    "the seed that's published is the one that was sealed",
    not is_the_draw or after.draw()?.made?.seed == sealed_seed(before),
  )
  proved require kept_published

  due = if is_the_draw { due_turns(before, tx.now) } else { [] }
  kept_record = tx.keeps_rule(
    "the record is the draw that the seed and the rankings give",
    not is_the_draw or records_the_draw(before, after, due),
  )
  proved require kept_record

  kept_winners = tx.keeps_rule(
    "an item's first keeper is whoever won it",
    not is_the_draw or gives_items_to_winners(before, after, due, tx.now),
  )
  proved require kept_winners
}

fn makes_the_draw(before: State, after: State, now: Moment) -> Bool {
  before.draw()?.made is none and after.draw()?.made is not none and before.is_closed(now)
}

fn same_seed(before: State, after: State) -> Bool {
  after.draws.all_changes(before.draws, (_, earlier, later) => {
    sealed = earlier else return true
    later is some(draw) and draw.seed == sealed.seed and draw.seal == sealed.seal
  })
}

fn sealed_seed(db: State) -> Text? { (try db.draw()).seed.read(private_rows.read_as(seed_owner)) }

// This is about the change that opens entries, since neither can change after that.
fn seals_its_seed(before: State, after: State) -> Bool {
  (none, some(opened)) = (before.draw(), after.draw()) else return true
  sealed_seed(after) is some(seed) and opened.seal == seal_of(seed)
}

fn same_result(before: State, after: State) -> Bool {
  after.turns.all_changes(before.turns, (_, _, _) => false)
    and after.draw()?.made == before.draw()?.made
}

fn due_turns(db: State, now: Moment) -> List<Turn> {
  sealed = access.unseal(db, now) else return []
  lottery.draw(sealed.seed, sealed.entries)
}

fn records_the_draw(before: State, after: State, due: [Turn]) -> Bool {
  has_each_turn = every index, turn in due { after.turns.get(index) == turn }
  has_each_turn and after.turns.all_changes(before.turns, (index, _, _) => 0 <= index < due.size)
}

fn gives_items_to_winners(before: State, after: State, due: [Turn], now: Moment) -> Bool {
  winners_keep = due.all(turn => {
    :won(item) = turn.outcome else return true
    after.custody.get(item) == Custody { keeper: turn.line.last(), since: now }
  })

  winners_keep and after.custody.all_changes(before.custody, (item, _, _) => {
    due.any(turn => turn.outcome == :won(item))
  })
}
