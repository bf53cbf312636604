// Most of these play a scene twice, changing only a secret. They fail if any route then sends an
// outsider something different.
import calls { Edit, Seen }
import test_tabs
import server/scenarios { Checkpoint, TestClient, anonymous, checkpoint, wait }
import server/two_worlds
import ../share/seal
import ./copies
import ./custody
import ./hales { Four, cousin, draw_four, enter_hales, open_entries, rank, record_hales, record_of }
import ./handover { Note }
import ./inbox { inbox_of, wait_for_mail }
import ./items
import ./main { play }
import ./people
import ./places
import ./rankings
import ./schedule
import ./time_limit

test "nobody can tell what Ann has ranked, even by removing it from the catalog" with scenarios {
  set_time_limit(5m)
  two_worlds.run(play, worlds => {
    (historian, ann, bo) = (record_hales(), cousin("ann", [1, 2, 5]), cousin("bo", [1, 2, 6]))
    open_entries(historian)
    rank(bo, [1])
    since = checkpoint()
    _ = worlds.secretly_either(
      owner: ann,
      outsiders: [historian, bo, anonymous()],
      () => ann.post_call(Server.rankings.add(2)),
      () => ann.post_call(Server.rankings.add(1)),
    )
    historian.send(Server.items.remove(2, Seen.of(historian.send(Server.items.one(2)).description)))
    wait(11m)
    expect inbox_of("bo", since).any(mail => mail.body.contains("Removed item 2"))
    compare_mail(since, historian)
  })
}

test "after the draw, nobody can tell that Ann wanted what Bo was given" with scenarios {
  set_time_limit(5m)
  two_worlds.run(play, worlds => {
    (historian, ann, bo) = (record_hales(), cousin("ann", [1, 2, 5]), cousin("bo", [1, 2, 6]))
    open_entries(historian)
    rank(ann, [1])
    rank(bo, [2])
    onlooker = cousin("cy", [1, 2, 7])
    rank(onlooker, [3])

    // Bo isn't an outsider, since he'd find out by declining.
    _ = worlds.secretly(
      owner: ann,
      outsiders: [historian, onlooker, anonymous()],
      () => ann.post_call(Server.rankings.add(2)),
    )
    historian.send(Server.schedule.close_now())
    _ = record_of(ann)
  })
}

test "nobody can tell what order Ann has ranked in" with scenarios {
  set_time_limit(5m)
  two_worlds.run(play, worlds => {
    (historian, ann, bo) = (record_hales(), cousin("ann", [1, 2, 5]), cousin("bo", [1, 2, 6]))
    open_entries(historian)
    rank(ann, [1, 2])
    rank(bo, [1, 2])
    since = checkpoint()
    _ = worlds.secretly(
      owner: ann,
      outsiders: [historian, bo, anonymous()],
      () => ann.post_call(Server.rankings.move(2, 1)),
    )
    compare_mail(since, historian)
  })
}

// Two worlds compare replies and not mail. So this has an outsider save a hash of everyone's mail
// as their message to the historian, which they're then sent back.
fn compare_mail(since: Checkpoint, outsider: TestClient) {
  wait_for_mail()
  mail = since.outgoing_calls("MAIL")
    .map(sent => "{sent.header("to")} {sent.header("subject")} {sent.body}")
  outsider.send(Server.places.tell_historian(seal.seal_of(mail.sorted().join("\n"))))
}

test "the draw and two declines show neither the order of Ann's other wishes, nor all that they were"
    with scenarios {
  set_time_limit(5m)
  expect_anns_wishes_hidden(each(true, false), (ann, bo, _) => {
    bo.send(Server.custody.decline(2))
    ann.send(Server.custody.decline(1))
  })
}

test "two lapses show no more of Ann's other wishes than those declines do" with scenarios {
  set_time_limit(5m)
  expect_anns_wishes_hidden(each(true, false), (_, _, cy) => {
    cy.send(Server.custody.accept(3))
    wait(24h * 21 + 1m)
  })
}

// `pass_on` is given Ann, Bo and Cy, and has the letters leave Ann and the diary leave Bo.
fn expect_anns_wishes_hidden(
  is_about_order: Bool,
  pass_on: concurrent fn(TestClient, TestClient, TestClient),
) {
  two_worlds.run(play, worlds => {
    (historian, ann, bo, cy) =
      (record_hales(), cousin("ann", [1, 2, 5]), cousin("bo", [1, 2, 6]), cousin("cy", [1, 2, 7]))
    open_entries(historian)
    rank(ann, [1, 2, 3])
    rank(bo, [2])
    rank(cy, [3, 1])
    since = checkpoint()

    // By declining the portrait, Cy would find out whether Ann had ranked it, though not how high.
    var outsiders: List<TestClient> = [historian, bo, anonymous()]
    if is_about_order { outsiders.push(cy) }
    secret = if is_about_order { Server.rankings.move(3, 2) } else { Server.rankings.remove(3) }
    _ = worlds.secretly(owner: ann, outsiders: outsiders, () => ann.post_call(secret))
    historian.send(Server.schedule.close_now())
    _ = record_of(ann)

    pass_on(ann, bo, cy)
    expect historian.send(Server.items.list()).filter_map(item => item.keeper?.name)
      == ["Cy", "Ann", "Cy"]
    compare_mail(since, historian)
  })
}

test "neither a decline nor a lapse shows who would come after the next keeper" with scenarios {
  set_time_limit(5m)
  is_declined = each(true, false)
  two_worlds.run(play, worlds => {
    _ = hales.enter_in_order([1], [1], [2])
    Four { historian, bo, cy, di, .. } = hales.sign_in_four()
    since = checkpoint()

    // Ann isn't an outsider, since she'd find out by declining. Her mail is still compared.
    _ = worlds.secretly(
      owner: bo,
      outsiders: [historian, cy, di, anonymous()],
      () => bo.post_call(Server.rankings.add(1)),
    )
    historian.send(Server.schedule.close_now())
    _ = record_of(di)
    if is_declined {
      di.send(Server.custody.decline(1))
      bo.send(Server.custody.decline(2))
    } else {
      wait(24h * 21 + 1m)
    }

    expect historian.send(Server.items.list()).filter_map(item => item.keeper?.name) == ["Ann"]
    ann = historian.send(Server.items.one(1)).keeper?.person else panic("she has the letters")
    historian.send(Server.time_limit.set_deadline(ann, hales.on("05-20T12:00")))
    compare_mail(since, historian)
  })
}

test "only the asker and the keeper can tell that a copy was asked for" with scenarios {
  set_time_limit(5m)
  two_worlds.run(play, worlds => {
    (historian, ann) = (record_hales(), cousin("ann", [1, 2, 5]))
    open_entries(historian)
    rank(ann, [1])
    historian.send(Server.schedule.close_now())
    _ = record_of(ann)
    ((bo, _), (cy, _)) = (people.invited("bo", person: 6), people.invited("cy", person: 7))
    _ = worlds.secretly(
      owner: ann,
      outsiders: [historian, cy],
      () => bo.post_call(Server.copies.ask(1, "To 9 Mill Lane")),
    )
  })
}

test "once Di has the original, only she and its next keeper can tell what their notes say"
    with scenarios {
  set_time_limit(5m)
  is_senders = each(true, false)
  two_worlds.run(play, worlds => {
    Four { historian, ann, bo, di, .. } = draw_four()
    di.send(Server.custody.accept(1))
    di.send(Server.handover.confirm_arrival(1))
    di.send(Server.custody.decline(1))
    ann.send(Server.custody.accept(1))
    since = checkpoint()
    parcel = Seen.of(di.send(Server.handover.mine()).to_send[0])
    _ = worlds.secretly_either(
      owner: if is_senders { di } else { ann },
      outsiders: [historian, bo, anonymous()],
      () => if is_senders {
        di.post_call(Server.handover.mark_sent(parcel, "Parcel 4471"))
      } else {
        ann.post_call(Server.handover.write_note(1, Edit<Note>.of("", "12 Mill Lane")))
      },
      () => if is_senders {
        di.post_call(Server.handover.mark_sent(parcel, ""))
      } else {
        ann.post_call(Server.handover.write_note(1, Edit<Note>.of("", "")))
      },
    )
    compare_mail(since, historian)
  })
}

test "only the historian can tell what a member's email address is" with scenarios {
  set_time_limit(5m)
  two_worlds.run(play, worlds => {
    (historian, bo) = (record_hales(), cousin("bo", [1, 2, 6]))
    _ = worlds.secretly_either(
      owner: historian,
      outsiders: [bo, anonymous()],
      () => historian.post_call(Server.people.invite("ann@example.com", 5)),
      () => historian.post_call(Server.people.invite("amy@example.com", 5)),
    )
  })
}

test "the historian's browser isn't sent the seed before the draw" with scenarios, test_tabs {
  play(() => {
    historian = enter_hales().historian
    tab = historian.open_tab("/")
    for screen in ["Tree", "Items", "Draw", "People", "Register"] { tab.click(screen) }
    received = tab.received_text()
    historian.send(Server.schedule.close_now())
    seed = record_of(historian).seed
    expect received.contains(seal.seal_of(seed)) and not received.contains(seed)
  })
}
