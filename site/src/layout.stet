// What the screens share.
import icons { Icon }
import router
import widgets/dialog
import widgets/toasts
import ../../src/account
import ./sign_in { SignInAgain }

// Goes around every screen.
pub view Layout(children: view()) {
  <title>"The Family Papers Draw"</title>
  if Server.session_ended { <SignInAgain/> }

  // An invisible screen keeps its typing and its scroll position.
  <div class.signed-out={Server.session_ended}>children()</div>
  <dialog.ConfirmDialog/>
  <toasts.ToastList/>

  // The last title wins, and the screen's may be private.
  if Server.session_ended { <title>"Sign in again"</title> }
}

// Goes around the forms that someone uses before they can sign in.
pub view Porch(children: view()) in Layout { <main class="flow narrow porch">children()</main> }

// Goes around the screens that need an account.
pub view Shell(children: view()) in Layout {
  live me = await Server.account.me()

  // Shows what the rest of the family has done meanwhile.
  task live { await Server.follow_changes() }

  <div class="shell side">
    <header>
      <a class="brand" href="/"><Icon name={icons.scroll_text}/>"Family Papers"</a>
      <nav>
        <a href="/" aria-current={current("")}><Icon name={icons.house}/>"Home"</a>
        if @me.is_family {
          <a href="/tree" aria-current={current("tree")}><Icon name={icons.network}/>"Tree"</a>
          <a href="/items" aria-current={current("items")}><Icon name={icons.archive}/>"Items"</a>
          <a href="/draw" aria-current={current("draw")}><Icon name={icons.scale}/>"Draw"</a>
          <a href="/changes" aria-current={current("changes")}>
            <Icon name={icons.history}/>"Changes"
          </a>
        }
        if @me.person is not none {
          <a href="/ranking" aria-current={current("ranking")}>
            <Icon name={icons.list_ordered}/>"Ranking"
          </a>
        }
        <a href="/register"><Icon name={icons.book_marked}/>"Register"</a>
        if @me.is_historian {
          <a href="/people" aria-current={current("people")}><Icon name={icons.users}/>"People"</a>
        }
      </nav>
      <div class="row">
        <a href="/account">{@me.name}</a>
        <button class="ghost small" on.click={Server.sign_out("/")}>"Sign out"</button>
      </div>
    </header>
    <main class="flow">children()</main>
  </div>
}

fn current(section: Str) -> Literal? {
  if (router.segments().first() else "") == section { "page" } else { none }
}

// An input and its label. If what's typed is refused, Stet puts the reason after the label, inside
// the div.
pub view Field(label: Str, ...input) {<div><label>{label} <input .../></label></div>}
