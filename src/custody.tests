import calls { Seen }
import tasks
import test_tabs { css }
import server/scenarios { TestClient, checkpoint, kill, start, wait }
import ./account { signed_in }
import ./copies
import ./hales { Drawn, draw_hales, enter_hales, is_taken, registered }
import ./inbox { mails_to }
import ./main { play }

test "the letters pass down the order of the draw, until nobody is left" with scenarios {
  play(() => {
    drawn = draw_hales()
    for keeper in drawn {
      expect registered(1).keeper == keeper.name and not registered(1).is_accepted
      keeper.client.send(Server.custody.accept(1))
      keeper.client.send(Server.custody.decline(1))
    }

    expect registered(1).keeper is none
      and registered(1).former_keepers.map(it => it.name) == drawn.map(keeper => keeper.name)
  })
}

test "each relative's browser passes the register, as the letters go down the record and round"
    with scenarios, test_tabs {
  play(() => {
    drawn = draw_hales()
    for keeper in drawn {
      keeper.client.send(Server.custody.decline(1))
      if keeper.name != drawn[0].name { keeper.client.send(Server.custody.decline(3)) }
      for reader in [drawn[0].client, drawn[3].client] {
        tab = reader.open_tab("/draw?part=checking")
        expect tab.texts(css(".checks .badge")) == List.filled(6, Text("True"))
        tab.close()
      }
    }
  })
}

test "nobody but its keeper accepts or declines an item" with scenarios {
  play(() => {
    drawn = draw_hales()
    for other in [drawn[1].client, signed_in("historian")] {
      for call in [Server.custody.accept(1), Server.custody.decline(1), Server.custody.accept(4)] {
        expect other.send(call) fails e and e.message == "You aren't the keeper of that item."
      }
    }
  })
}

test "nothing can be accepted before the draw" with scenarios {
  play(() => {
    expect enter_hales().ann.send(Server.custody.accept(1)) fails e and e.kind is :forbidden
  })
}

test "an item that's declined and accepted from several devices at once passes on once"
    with scenarios {
  play(() => {
    drawn = draw_hales()
    simulate(only: [], () => {
      racing = [Server.custody.decline(1), Server.custody.accept(1), Server.custody.decline(1)]
      _ = tasks.map_index(3, index => drawn[0].client.post_call(racing[index]))
      expect registered(1).keeper == drawn[1].name and not registered(1).is_accepted
    })
  })
}

test "a keeper declines though the reply is lost, and the next one accepts"
    with scenarios, test_tabs {
  play(() => {
    drawn = draw_hales()
    (first, second) = (drawn[0].client.open_tab("/"), drawn[1].client.open_tab("/"))
    expect second.texts(css(".kept a")) == ["Oil portrait"]
    first.click("Decline War letters")
    first.set_network(:lost_reply(1))
    first.click("Pass it on")
    wait(45s)
    expect first.has_text(css("main"), "You aren't the keeper of anything.")

    expect second.texts(css(".kept a")) == ["War letters", "Oil portrait"]
    second.click("Accept War letters")
    second.click("Items")
    expect second.texts(css(".whereabouts")) == [
      "Kept by {drawn[1].name}",
      "Drawn for {drawn[2].name}",
      "Drawn for {drawn[1].name}",
      "Remains with the historian",
    ]
    second.click("Register")
    expect second.texts(css(".standing"))[..2] == ["Accepted", "Awaiting acceptance"]
    expect second.is_visible("Passed on from {drawn[0].name} (declined)")
  })
}

// ## A plain model of the letters
// A server that refused everything would keep every rule, so this also says what has to be allowed.

// The five cousins are numbered in the order that they were drawn. The historian comes last.
type Member = Int where 0 <= it <= 5

// Most steps are only for whoever keeps the letters, so `none` stands for them.
type Step =
  | accept(Member?)
  | decline(Member?)
  | ask(Member)
  | withdraw(Member)
  | answer(Member?)
  | restart

type Steps = List<Step> where it.size <= 24

// `requests` says, for each asker, whether they've been answered.
data Model { keeper: Int = 0, is_accepted: Bool = false, requests: Map<Int, Bool> = Map() }

fn Model.take_step(edit self, clients: [TestClient], names: [Text], step: Step) {
  match step {
    :accept(member) => {
      is_allowed = (member else @keeper) == @keeper and @keeper < 5
      expect is_taken(() => clients[member else @keeper].send(Server.custody.accept(1)))
        == is_allowed
      if is_allowed { @is_accepted = true }
    }
    :decline(member) => {
      since = checkpoint()
      is_allowed = (member else @keeper) == @keeper and @keeper < 5
      expect is_taken(() => clients[member else @keeper].send(Server.custody.decline(1)))
        == is_allowed
      if not is_allowed { return }
      next = @keeper + 1
      expect mails_to(names.get(next) else "historian", since)
        .any(mail => mail.contains("was declined"))
      @requests.retain((asker, is_answered) => not is_answered and asker != next)
      (@keeper, @is_accepted) = (next, false)
    }
    :ask(member) => {
      is_allowed = member != @keeper and @requests.get(member) != false
      expect is_taken(() => clients[member].send(Server.copies.ask(1, "{member}"))) == is_allowed
      if is_allowed { @requests[member] = false }
    }
    :withdraw(member) => {
      clients[member].send(Server.copies.withdraw(1))
      _ = @requests.swap_remove(member)
    }
    :answer(member) => {
      asker = @requests.keys().min() else return
      request = clients[asker].send(Server.copies.mine()).made[0]
      answering = Server.copies.answer(Seen.of(request), true, "")
      is_allowed = (member else @keeper) == @keeper and @requests.get(asker) == false
      expect is_taken(() => clients[member else @keeper].send(answering)) == is_allowed
      if is_allowed { @requests[asker] = true }
    }
    :restart => {
      kill()
      start([])
    }
  }
}

fn Model.expect_shown(self, clients: [TestClient], names: [Text]) {
  entry = registered(1)
  expect entry.keeper == names.get(@keeper) and entry.is_accepted == @is_accepted
  expect entry.former_keepers.map(it => it.name) == names[..@keeper]
  for member, client in clients {
    shown = client.send(Server.copies.mine())
    var expected = List<(Text, Bool)>()
    for asker, is_answered in @requests {
      if member == asker or member == @keeper { expected.push(("{asker}", is_answered)) }
    }

    expect (shown.made + shown.received)
        .map(request => (request.note, request.stage is :sent))
        .sorted()
      == expected.sorted()
  }
}

fn expect_as_modeled(steps: [Step]) {
  play(() => {
    drawn = draw_hales()
    clients = drawn.map(cousin => cousin.client) + [signed_in("historian")]
    names = drawn.map(cousin => cousin.name)
    var model = Model {}
    for step in steps {
      model.take_step(clients, names, step)
      model.expect_shown(clients, names)
    }
  })
}

test "the register and the requests for copies agree with a plain model" (steps: Steps)
    with scenarios {
  set_time_limit(5m)
  expect_as_modeled(steps)
}

test "the historian isn't left waiting for a copy of an item that comes back to her"
    with scenarios {
  expect_as_modeled([Step.ask(5)] + List.filled(5, Step.decline(none)))
}
