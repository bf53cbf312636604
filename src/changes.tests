import test_tabs { css }
import server/scenarios
import ./hales { enter_four, move_under, on, wait_until }
import ./main { play }

test "Ann can see that Di has been moved into her branch" with scenarios, test_tabs {
  play(() => {
    four = enter_four()
    wait_until(on("03-10T12:00"))
    move_under(four.historian, 8, 2)
    tab = four.ann.open_tab("/changes")
    expect tab.has_text(css("main"), "Parent: changed from “Rose” to “Arthur”")
  })
}
