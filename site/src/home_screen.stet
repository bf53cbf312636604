// The first screen, which says what each person has to do next.
import ../../src/account { Me }
import ../../src/family
import ./descent { Descent, Introduction }
import ./layout { Shell }

view Home() at "/" in Shell {
  live me = await Server.account.me()

  <h1>
    if @me.is_historian and @me.person is none {
      "The historian's desk"
    } else {
      "Welcome, {@me.name}"
    }
  </h1>
  if @me.is_family { <FamilyHome me={@me}/> } else { <Introduction me={@me}/> }
}

// A newcomer would be refused these queries, so they can't be the screen's own.
view FamilyHome(me: Me) {
  live loaded_family = Server.family.get()

  everyone = @loaded_family else return

  if me.person is some(person) {
    <Descent me={me} family_tree={everyone.tree} lines={everyone.tree.lines_to(person)}/>
  }
}
