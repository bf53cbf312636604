// The first screen, which says what each person has to do next.
import ../../src/account
import ./layout { Shell }

view Home() at "/" in Shell {
  live me = await Server.account.me()

  <h1>"Welcome, {@me.name}"</h1>
}
