import test_tabs { css }
import server/scenarios { anonymous, kill, start }
import ./account { joined, signed_in }
import ./main { play }

test "an item is recorded once, even if it's sent again after the server is killed" with scenarios {
  play(() => {
    historian = signed_in("historian")
    same_call = historian.with_header("idempotency-key", "k1")
    expect same_call.send(Server.items.add(Description { title: "Diary" })) == 1
    kill()
    start([])
    expect same_call.send(Server.items.add(Description { title: "Diary" })) == 1
    expect historian.send(Server.items.list()).size == 1
  })
}

test "strangers don't see the catalog" with scenarios {
  play(() => {
    expect anonymous().send(Server.items.list()) fails e and e.kind is :signed_out
    expect joined("mal").send(Server.items.list()) fails e and e.kind is :forbidden
  })
}

test "the historian records an item, but not without a title" with scenarios, test_tabs {
  play(() => {
    tab = signed_in("historian").open_tab("/items")
    tab.click("Record an item")
    tab.type("Title", " ")
    tab.type("Kind", "diary")
    tab.type("Dates", "1916")
    tab.click("Add to the catalog")
    expect tab.is_visible("Enter a title of up to 120 characters.")
    tab.type("Title", "Edith's diary")
    tab.click("Add to the catalog")
    expect tab.texts(css(".catalog h2")) == ["Edith's diary"]
    expect tab.is_visible("No. 1 · Diary, 1916")
  })
}
