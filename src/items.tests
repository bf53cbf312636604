import test_tabs { css }
import server/scenarios { anonymous, kill, start, wait }
import ./account { joined, signed_in }
import ./hales { cousin, open_entries, record_hales, week }
import ./main { play }
import ./photos
import ./pictures { gif, upload_of }

test "an item is recorded once, even if it's sent again after the server is killed" with scenarios {
  play(() => {
    historian = signed_in("historian")
    same_call = historian.with_header("idempotency-key", "k1")
    expect same_call.send(Server.items.add(Description { title: "Diary" })) == 1
    kill()
    start([])
    expect same_call.send(Server.items.add(Description { title: "Diary" })) == 1
    expect historian.send(Server.items.list()).size == 1
  })
}

test "strangers don't see the catalog" with scenarios {
  play(() => {
    expect anonymous().send(Server.items.list()) fails e and e.kind is :signed_out
    expect joined("mal").send(Server.items.list()) fails e and e.kind is :forbidden
  })
}

test "the historian records an item, but not without a title" with scenarios, test_tabs {
  play(() => {
    tab = signed_in("historian").open_tab("/items")
    tab.click("Record an item")
    tab.type("Title", " ")
    tab.type("Kind", "diary")
    tab.type("Dates", "1916")
    tab.click("Add to the catalog")
    expect tab.is_visible("Enter a title of up to 120 characters.")
    tab.type("Title", "Edith's diary")
    tab.click("Add to the catalog")
    expect tab.texts(css(".catalog h2")) == ["Edith's diary"]
    expect tab.is_visible("No. 1 · Diary, 1916")
  })
}

test "the historian corrects one item and removes another, whose number isn't used again"
    with scenarios, test_tabs {
  play(() => {
    historian = record_hales()
    tab = historian.open_tab("/items/1")
    tab.click("Edit")
    tab.type("Title", "Letters from the Somme")
    tab.click("Save")
    tab.visit("/items/4")
    tab.click("Remove")
    tab.click("Remove it")
    expect tab.texts(css(".catalog h2"))
      == ["Letters from the Somme", "Edith's diary", "Oil portrait"]
    expect historian.send(Server.items.add(Description { title: "Bible" })) == 5
  })
}

test "a photograph has to be a picture, and only the family sees it" with scenarios {
  play(() => {
    (historian, ann) = (record_hales(), cousin("ann", [1, 2, 5]))
    expect historian.send(Server.photos.set(1, upload_of("<script>"))) fails e
      and e.message.contains("Choose a picture")
    expect ann.send(Server.photos.set(1, upload_of(gif))) fails e and e.kind is :forbidden
    historian.send(Server.photos.set(1, upload_of(gif)))
    expect ann.send(Server.items.one(1)).photo_version == 1
    expect ann.get("/photos/1").contains(gif)
    expect joined("mal").get("/photos/1").status() == 403
    expect anonymous().get("/photos/1").status() == 401
  })
}

test "the historian is told that the family gets a photograph's location"
    with scenarios, test_tabs {
  play(() => {
    tab = record_hales().open_tab("/items/1")
    expect tab.is_visible("Add a photograph")
    expect tab.has_text(css("main"), "with any location that's saved in it")
  })
}

test "an item can't be changed or removed once entries close" with scenarios {
  play(() => {
    historian = record_hales()
    open_entries(historian)
    wait(week)
    (saved, closed) = (historian.send(Server.items.one(1)).description, "Entries have closed")
    expect historian.send(Server.items.update(1, Edit.of(saved, Description {
      title: "Bills",
    }))) fails e and e.message.contains(closed)

    expect historian.send(Server.items.remove(1, Seen.of(saved))) fails e
      and e.message.contains(closed)
    expect historian.send(Server.photos.set(1, upload_of(gif))) fails e
      and e.message.contains(closed)
  })
}
