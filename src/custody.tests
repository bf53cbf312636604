import tasks
import test_tabs { css }
import server/scenarios { anonymous, becomes_true, wait }
import ./account { signed_in }
import ./hales { draw_hales, enter_hales }
import ./main { play }
import ./register { Entry }

// The register's entry for the letters.
fn letters() -> Entry {
  anonymous().send(Server.register.get())?.entries[0] else panic("there's no draw yet")
}

test "the letters pass down the order of the draw, until nobody is left" with scenarios {
  play(() => {
    drawn = draw_hales()
    for keeper in drawn {
      expect letters().keeper == keeper.name and not letters().is_accepted
      keeper.client.send(Server.custody.accept(1))
      keeper.client.send(Server.custody.decline(1))
    }

    expect letters().keeper is none and letters().declined_by == drawn.map(keeper => keeper.name)
  })
}

test "nobody but its keeper accepts or declines an item" with scenarios {
  play(() => {
    drawn = draw_hales()
    for other in [drawn[1].client, signed_in("historian")] {
      for call in [Server.custody.accept(1), Server.custody.decline(1), Server.custody.accept(4)] {
        expect other.send(call) fails e and e.message == "You aren't the keeper of that item."
      }
    }
  })
}

test "nothing can be accepted before the draw" with scenarios {
  play(() => {
    expect enter_hales().ann.send(Server.custody.accept(1)) fails e and e.kind is :forbidden
  })
}

test "an item that's declined and accepted from several devices at once passes on once"
    with scenarios {
  play(() => {
    drawn = draw_hales()
    simulate(only: [], () => {
      racing = [Server.custody.decline(1), Server.custody.accept(1), Server.custody.decline(1)]
      _ = tasks.map_index(3, index => drawn[0].client.post_call(racing[index]))
      expect letters().keeper == drawn[1].name and not letters().is_accepted
    })
  })
}

test "a keeper declines though the reply is lost, and the next one accepts"
    with scenarios, test_tabs {
  play(() => {
    drawn = draw_hales()
    (first, second) = (drawn[0].client.open_tab("/"), drawn[1].client.open_tab("/"))
    expect second.texts(css(".kept a")) == ["Oil portrait"]
    first.click("Decline War letters")
    first.set_network(:lost_reply(1))
    first.click("Pass it on")
    wait(45s)
    expect first.has_text(css("main"), "You aren't the keeper of anything.")

    expect second.texts(css(".kept a")) == ["War letters", "Oil portrait"]
    second.click("Accept War letters")
    second.click("Items")
    expect second.texts(css(".whereabouts")) == [
      "Kept by {drawn[1].name}",
      "Drawn for {drawn[2].name}",
      "Drawn for {drawn[1].name}",
      "Remains with the historian",
    ]
    second.click("Register")
    expect second.texts(css(".standing"))[..2] == ["Accepted", "Awaiting acceptance"]
    expect second.is_visible("Declined by {drawn[0].name}")
  })
}
