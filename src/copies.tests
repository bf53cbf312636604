import test_tabs { css }
import server/scenarios { TestClient, becomes_true, checkpoint, kill, start, wait }
import ./account { joined, signed_in }
import ./custody
import ./hales {
  Four, draw_hales, enter_hales, open_entries, place_four, rank, record_of, wait_until,
}
import ./inbox { mails_to }
import ./main { play }
import ./people { invited }
import ./schedule

fn received(keeper: TestClient) -> List<Request> { keeper.send(Server.copies.mine()).received }

test "a latecomer asks for a copy, and sees the keeper's answer" with scenarios, test_tabs {
  play(() => {
    (drawn, (di, _)) = (draw_hales(), invited("di", person: 8))
    tab = di.open_tab("/items/1")
    tab.type("What sort of copy, and where to send it", "A scan, please.")
    tab.click("Ask for a copy")
    expect tab.is_visible("Waiting for an answer") and not tab.is_visible("Ask for a copy")

    keeper = drawn[0].client.open_tab("/")
    expect keeper.is_visible("Di asks for a copy of War letters")
      and keeper.is_visible("A scan, please.")
    (button, answer) =
      each(("I've sent a copy", "Copy sent"), ("I can't make one", "No copy can be made"))
    keeper.type("Reply to Di", "With love.")
    keeper.click(button)
    expect becomes_true(15s, () => tab.is_visible(answer)) and tab.texts(css("q")) == ["With love."]
  })
}

test "no copy is asked for before the draw" with scenarios {
  play(() => {
    expect enter_hales().ann.send(Server.copies.ask(1, "Please")) fails e
      and e.message.contains("once the draw")
  })
}

test "a keeper, a stranger and someone who is already waiting can't ask" with scenarios {
  play(() => {
    (drawn, asking) = (draw_hales(), Server.copies.ask(1, "Please"))
    expect drawn[0].client.send(asking) fails e and e.message == "That item is in your own keeping."
    expect joined("mal").send(asking) fails e and e.kind is :forbidden
    drawn[4].client.send(asking)
    expect drawn[4].client.send(asking) fails e and e.message.contains("already asked")

    answering = Server.copies.answer(Seen.of(received(drawn[0].client)[0]), true, "")
    drawn[4].client.send(Server.copies.withdraw(1))
    expect drawn[0].client.send(answering) fails e
      and e.message == "That request has been withdrawn."
  })
}

test "a waiting request follows the item, and only its keeper sees and answers it" with scenarios {
  play(() => {
    [first, second, third, _, last] =
      draw_hales().map(drawn => drawn.client) else panic("five entered")
    for asker in [second, third, last] {
      asker.send(Server.copies.ask(1, asker.send(Server.account.me()).name))
    }

    (thirds, lasts) =
      (third.send(Server.copies.mine()).made[0], last.send(Server.copies.mine()).made[0])
    first.send(Server.copies.answer(Seen.of(thirds), true, "Between us."))
    expect received(second).is_empty() and received(signed_in("historian")).is_empty()

    first.send(Server.custody.decline(1))
    expect received(first).is_empty() and received(second) == [lasts]
    expect second.send(Server.copies.mine()).made.is_empty()
    for other in [first, last, signed_in("historian")] {
      expect other.send(Server.copies.answer(Seen.of(lasts), true, "")) fails e
        and e.kind is :forbidden
    }
  })
}

test "the historian answers for an item that has no keeper" with scenarios {
  play(() => {
    (asker, historian) = (draw_hales()[0].client, signed_in("historian"))
    asker.send(Server.copies.ask(4, "A photograph of the dial"))
    historian.send(Server.copies.answer(Seen.of(received(historian)[0]), true, ""))
    expect asker.send(Server.copies.mine()).made[0].stage is :sent
  })
}

// ## Mail about requests

// Ann is the only one who wants the letters, and nobody wants the watch.
fn draw_letters_for_ann() -> Four {
  four = place_four()
  open_entries(four.historian)
  rank(four.ann, [1])
  for other in [four.bo, four.cy, four.di] { rank(other, [2]) }
  four.historian.send(Server.schedule.close_now())
  _ = record_of(four.ann)
  four
}

const asked = "A request for a copy"

test "asking and withdrawing twenty times mails the keeper once" with scenarios {
  play(() => {
    (four, since, started_at) = (draw_letters_for_ann(), checkpoint(), Clock.now())
    (asking, withdrawing) = (Server.copies.ask(1, "Please"), Server.copies.withdraw(1))
    for _ in 0..20 {
      four.bo.send(asking)
      four.bo.send(withdrawing)
      wait(3m)
    }

    four.bo.send(asking)
    expect mails_to("ann", since, asked).size == 1
    expect received(four.ann).map(request => (request.asker_name, request.stage))
      == [("Bo", Stage.waiting)]
    four.cy.send(asking)
    expect mails_to("ann", since, asked).size == 2

    wait_until(started_at + 25h)
    four.bo.send(withdrawing)
    four.bo.send(asking)
    expect mails_to("ann", since, asked).size == 3
  })
}

test "a second answer is refused and isn't mailed, but a new request can be answered"
    with scenarios {
  play(() => {
    (four, since) = (draw_letters_for_ann(), checkpoint())
    for answers in 1..=2 {
      four.bo.send(Server.copies.ask(1, "Please"))
      four.ann.send(Server.copies.answer(Seen.of(received(four.ann)[0]), true, "Here"))
      again = Server.copies.answer(Seen.of(received(four.ann)[0]), false, "Or not")
      expect four.ann.send(again) fails e and e.message == "That request has already been answered."
      expect four.bo.send(Server.copies.mine()).made[0].reply == "Here"
      expect mails_to("bo", since, "An answer to your request").size == answers
    }
  })
}

// Five cousins keep the letters in turn, and then the historian does. The last two of them ask.
type Asker = Int where 3 <= it <= 4
type Hours = Int where 1 <= it <= 25
type Step = ask_afresh(Asker) | withdraw(Asker) | answer(Asker) | decline | wait(Hours) | restart
type Steps = List<Step> where it.size <= 24

// `mailed` has the keeper and the time of the last mail about each asker's unanswered request.
data Model { keeper: Int = 0, waiting: Set<Int> = Set(), mailed: Map<Int, (Int, Moment)> = Map() }

// Returns whether the keeper should be mailed about a request.
fn Model.take_step(edit self, clients: [TestClient], step: Step) -> Bool {
  match step {
    :ask_afresh(asker) if asker != @keeper => {
      clients[asker].send(Server.copies.withdraw(1))
      clients[asker].send(Server.copies.ask(1, "{asker}"))
      @waiting.add(asker)
      if @mailed.get(asker) is some((told, at)) and told == @keeper and Clock.now() < at + 24h {
        return false
      }

      @mailed[asker] = (@keeper, Clock.now())
      return true
    }
    :withdraw(asker) => {
      clients[asker].send(Server.copies.withdraw(1))
      @waiting.swap_remove(asker)
    }
    :answer(asker) if @waiting.has(asker) => {
      request = clients[asker].send(Server.copies.mine()).made[0]
      clients[@keeper].send(Server.copies.answer(Seen.of(request), true, ""))
      @waiting.swap_remove(asker)
      _ = @mailed.swap_remove(asker)
    }
    :decline if @keeper < 5 => {
      clients[@keeper].send(Server.custody.decline(1))
      @keeper += 1
      @waiting.swap_remove(@keeper)
    }
    :wait(hours) => wait(1h * hours, jumps: 4)
    :restart => {
      kill()
      start([])
    }
    :ask_afresh(_) | :answer(_) | :decline => {}
  }

  false
}

fn expect_mail_as_modeled(steps: [Step]) {
  play(() => {
    drawn = draw_hales()
    clients = drawn.map(cousin => cousin.client) + [signed_in("historian")]
    names = drawn.map(cousin => cousin.name.lower_ascii()) + ["historian"]
    var model = Model {}
    for step in steps {
      since = checkpoint()
      is_mailed = model.take_step(clients, step)
      expect mails_to(names[model.keeper], since, asked).size == if is_mailed { 1 } else { 0 }
      expect received(clients[model.keeper]).count(it => it.stage is :waiting) == model.waiting.size
    }
  })
}

test "a keeper is mailed about each request, unless they heard of it within a day" (steps: Steps)
    with scenarios {
  set_time_limit(5m)
  expect_mail_as_modeled(steps)
}

test "each new keeper hears of a request once, and the day runs from the last mail" with scenarios {
  ask = Step.ask_afresh(3)
  expect_mail_as_modeled([
    ask, :restart, :wait(23), ask, :wait(1), ask, :answer(3), ask, :decline, ask, ask,
    :decline, :decline, :decline, :decline, ask, ask,
  ])
}
