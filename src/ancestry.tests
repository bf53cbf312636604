import test_tabs { css }
import server/scenarios
import ./account { signed_in }
import ./family
import ./hales { record_hales }
import ./main { play }

test "a person's parents have to be different people who are in the tree" with scenarios {
  play(() => {
    historian = record_hales()
    expect historian.send(Server.ancestry.add(Details { name: "Hal" })) fails e
      and e.message.contains("needs a parent")
    expect historian.send(Server.ancestry.add(Details { name: "Hal", parent: "99" })) fails e
      and e.message == "That parent is no longer in the tree."
    expect historian.send(Server.ancestry.add(Details {
      name: "Hal",
      parent: "5",
      second_parent: "5",
    })) fails e and e.message == "Choose two different parents."

    expect historian.send(Server.ancestry.add(Details { name: "Hal", parent: "5" })) == 12
  })
}

test "a branch can be moved, but not under its own descendant" with scenarios {
  play(() => {
    historian = record_hales()
    ann = historian.send(Server.ancestry.details(5))
    expect historian.send(Server.ancestry.update(5, Edit.of(ann, Details {
      ..ann,
      parent: "10",
    }))) fails e and e.message.contains("their own ancestor")

    _ = historian.send(Server.ancestry.update(5, Edit.of(ann, Details { ..ann, parent: "3" })))
    expect historian.send(Server.family.get()).tree.lines_to(10) == [[1, 3, 5, 10]]
  })
}

test "someone is removed only once they have no children" with scenarios {
  play(() => {
    historian = record_hales()
    removing_walter = Server.ancestry.remove(4, Seen.of("Walter"))
    expect historian.send(removing_walter) fails e and e.message.contains("Walter has children")
    historian.send(Server.ancestry.remove(9, Seen.of("Ed")))
    historian.send(removing_walter)
    expect historian.send(Server.family.get()).tree.children_of(1) == [2, 3]
  })
}

// ## Through the page

test "the historian starts a tree, adds a child and removes them" with scenarios, test_tabs {
  play(() => {
    tab = signed_in("historian").open_tab("/tree")
    tab.click("Record the shared ancestors")
    tab.type("Name", "Edith")
    tab.click("Add to the tree")
    tab.click("Add a child")
    tab.type("Name", "Rose")
    tab.click("Add to the tree")
    expect tab.texts(css("[role=treeitem]")) == ["Edith", "Rose"]

    tab.click(css("[role=treeitem]", text: "Rose"))
    tab.click("Remove")
    tab.click("Remove them")
    expect tab.texts(css("[role=treeitem]")) == ["Edith"]
  })
}

test "someone who is given a second parent is shown under both" with scenarios, test_tabs {
  play(() => {
    tab = record_hales().open_tab("/tree?line=1.2.5.10")
    tab.click("Edit")
    tab.type("Second parent", "Ed, child")
    tab.click(css("[role=option]", text: "Ed, child of Walter"))
    tab.click("Save")
    expect tab.texts(css("[role=treeitem]")).join(", ")
      == "Josiah and Edith, Arthur, Ann, Flo, Bo, Cy, Gus, Rose, Di, Gus, Walter, Ed, Flo"
  })
}
