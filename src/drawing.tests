import test_tabs { css, open_tab }
import server/scenarios { anonymous, becomes_true, checkpoint, kill, start, wait }
import ../share/seal { seal_of }
import ../share/turns { Outcome }
import ./hales {
  cousin, draw_hales, enter_hales, on, open_entries, place_four, rank, record_of, record_hales,
  sign_in_four, wait_until, week,
}
import ./main { play }
import ./register
import ./schedule

test "the draw is made at the closing time, from the seed that was sealed" with scenarios {
  play(() => {
    historian = enter_hales().historian
    published = historian.send(Server.schedule.status()).seal
    wait(week - 10m)
    expect historian.send(Server.drawing.record()) is none
    expect anonymous().send(Server.register.get()) is none

    wait(10m)
    made = record_of(historian)
    expect published == seal_of(made.seed)
    expect made.turns.map(turn => turn.outcome)
      == [Outcome.won(1), :won(3), :won(2), :reserve, :reserve]
    expect made.turns[..3].map(turn => turn.line[1]).sorted() == [2, 3, 4]
  })
}

test "a server that's down at the closing time draws when it starts, and never again"
    with scenarios {
  play(() => {
    historian = enter_hales().historian
    kill()
    wait(week + 1h)
    start([])
    first = record_of(historian)
    kill()
    start([])
    wait(1h)
    expect open_entries(historian) fails e and e.message.contains("There's only one draw.")
    expect historian.send(Server.schedule.close_now()) fails e
      and e.message.contains("Entries have closed")
    expect record_of(historian) == first
  })
}

test "a crash or a failing disk while the draw is made doesn't change how it comes out"
    with scenarios {
  play(() => {
    historian = enter_hales().historian
    published = historian.send(Server.schedule.status()).seal
    simulate(() => {
      _ = historian.post_call(Server.schedule.close_now())
      wait(2s)
    })

    wait(week)
    made = record_of(historian)
    expect published == seal_of(made.seed) and made.turns.size == 5
    expect lottery.is_faithful(made.seed, made.turns.map(turn => turn.line), made.turns, Map())
    expect anonymous().send(Server.register.get())?.entries.count(entry => entry.keeper is not none)
      == 3
  })
}

test "the historian can close early only once everyone with a place has entered" with scenarios {
  play(() => {
    historian = record_hales()
    open_entries(historian)
    expect historian.send(Server.schedule.close_now()) fails e
      and e.message == "Nobody has entered yet."
    (ann, bo) = (cousin("ann", [1, 2, 5]), cousin("bo", [1, 2, 6]))
    rank(ann, [1])
    expect historian.send(Server.schedule.close_now()) fails e
      and e.message.contains("1 relative has yet to enter")
    rank(bo, [1])
    expect bo.send(Server.schedule.close_now()) fails e and e.kind is :forbidden
    historian.send(Server.schedule.close_now())
    expect record_of(bo).turns.size == 2
  })
}

test "a visitor reads the register, which names whoever was drawn for each item"
    with scenarios, test_tabs {
  play(() => {
    drawn = draw_hales()
    tab = open_tab("/")
    tab.click("Read the register of keepers")
    expect tab.texts(css("td b"))
      == ["War letters", "Edith's diary", "Oil portrait", "Pocket watch"]
    expect tab.texts(css(".keeper")) == [drawn[0].name, drawn[2].name, drawn[1].name, "None"]
    expect tab.texts(css(".standing"))[2..] == ["Awaiting acceptance", "Remains with the historian"]
  })
}

test "if nobody enters, the draw is empty and final, and nobody is mailed about it"
    with scenarios, test_tabs {
  play(() => {
    place_four().historian.send(Server.schedule.open(on("03-31T12:00")))
    wait_until(on("03-31T11:00"))
    since = checkpoint()
    wait_until(on("03-31T12:01"))
    four = sign_in_four()
    expect four.ann.open_tab("/draw")
      .is_visible("Nobody entered, so every item remains with the historian.")
    expect open_tab("/register").texts(css(".standing"))
      == List.filled(4, Text("Remains with the historian"))
    expect four.historian.open_tab("/").texts(css(".stats dd")) == ["0", "0", "0", "0", "4"]
    expect rank(four.ann, [1]) fails e and e.message.contains("Entries have closed")
    expect since.outgoing_calls("MAIL").is_empty()
  })
}

test "the rounds show who was drawn, from which branch, and for what" with scenarios, test_tabs {
  play(() => {
    (historian, ann, ed) = (record_hales(), cousin("ann", [1, 2, 5]), cousin("ed", [1, 4, 9]))
    open_entries(historian)
    rank(ann, [2, 4])
    rank(ed, [3])
    desk = historian.open_tab("/")
    desk.click("Close entries early")
    desk.click("Close and draw")
    is_ann_first = record_of(ann).turns[0].line[1] == 2

    tab = ed.open_tab("/draw")
    expect tab.texts(css(".round h2")) == ["Round 1", "Round 2"]
    rows = tab.texts(css(".round li:not(.muted) :is(.rank, .drawn, small, .outcome)")).join(", ")
    (anns, eds) = ("Ann, Arthur's branch, Edith's diary", "Ed, Walter's branch, Oil portrait")
    first_round = if is_ann_first { "1, {anns}, 2, {eds}" } else { "1, {eds}, 2, {anns}" }
    expect rows == "{first_round}, 3, Ann, Arthur's branch, Pocket watch"
  })
}

test "the rounds are shown when the first fork is between a mother and her daughter"
    with scenarios, test_tabs {
  play(() => {
    (historian, ann, flo) = (record_hales(), cousin("ann", [1, 2, 5]), cousin("flo", [1, 2, 5, 10]))
    open_entries(historian)
    rank(ann, [1, 2])
    rank(flo, [3, 4])
    historian.send(Server.schedule.close_now())
    _ = record_of(ann)

    tab = flo.open_tab("/draw")
    expect tab.texts(css(".round h2")) == ["Round 1", "Round 2"]
    expect tab.texts(css(".round small")).sorted()
      == ["Ann's branch", "Ann's branch", "Flo's branch", "Flo's branch"]
  })
}

test "an entrant's browser checks the draw, and would notice another seal"
    with scenarios, test_tabs {
  play(() => {
    cousins = enter_hales()
    tab = cousins.flo.open_tab("/")
    cousins.historian.send(Server.schedule.close_now())
    expect becomes_true(15s, () => tab.is_visible("Check the draw"))
    tab.click("Check the draw")
    expect tab.texts(css(".checks .badge")) == List.filled(7, Text("True"))
    tab.click("Download the record")
    expect json.decode<Record>(tab.downloads()[0].body) == record_of(cousins.flo)

    tab.store(:device, "seal", `"another"`)
    expect tab.texts(css(".checks .badge"))
      == ["True", "Not true", "True", "True", "True", "True", "True"]
  })
}
