// The forms in which the historian gives someone their place in the tree.
import calls
import widgets/combobox
import widgets/dialog
import widgets/toasts
import ../../src/people { Account }
import ../../src/places
import ./layout { Field }
import ./person_options { matching }

pub view InviteDialog(free_places: [combobox.Option], on.close) {
  <dialog.Dialog aria-label="An invitation" on.close={on.close()}>
    // allow(unchecked-edit): the fields start blank, and replace nothing.
    <form
      on.submit={
        await Server.people.invite(form)
        toasts.show("The invitation is on its way.", kind: :success)
        on.close()
      }
    >
      <h2>"An invitation"</h2>
      <Field label="Their email" name="email" type="email" required autocomplete="off" autofocus/>
      <PlaceField free_places={free_places} is_required={false}/>
      <small class="muted">"They'll be mailed a link to choose their own password."</small>
      <footer>
        <button type="button" on.click={on.close()}>"Cancel"</button>
        <button class="primary">"Invite"</button>
      </footer>
    </form>
  </dialog.Dialog>
}

pub view PlaceDialog(account: Account, free_places: [combobox.Option], on.close) {
  live decision = calls.deciding_on(account.message)

  <dialog.Dialog aria-label="Who is {account.name}?" on.close={on.close()}>
    // allow(unchecked-edit): the fields start blank, and replace nothing.
    <form
      on.submit={
        await Server.places.give(account.id, @decision.seen, form)
        on.close()
      }
    >
      <h2>"Who is {account.name}?"</h2>
      if account.message is some(message) { <blockquote class="prose">{message}</blockquote> }
      <p class="muted">
        "Anyone can make an account, so be sure that {account.email} is your relative's address."
      </p>
      <PlaceField free_places={free_places} is_required={true}/>
      <footer>
        <button type="button" on.click={on.close()}>"Cancel"</button>
        <button class="primary">"Give this place"</button>
      </footer>
    </form>
  </dialog.Dialog>
}

view PlaceField(free_places: [combobox.Option], is_required: Bool) {
  var search = ""

  <div>
    <label>
      "Their place in the tree"
      <combobox.SearchableSelect
        name="person"
        options={matching(free_places, @search)}
        on.search={@search = value}
        required={is_required}
      />
    </label>
  </div>
}
