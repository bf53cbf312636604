// Where the historian gives a keeper another date to answer by.
import widgets/combobox
import widgets/toasts
import ../../src/time_limit
import ./layout { Field }
import ./person_options { matching }
import ./wording { with_zone }

pub view DeadlineForm(keepers: [combobox.Option]) {
  var search = ""

  fn set(keeper: Int, deadline: Moment) {
    await Server.time_limit.set_deadline(keeper, deadline)
    toasts.show("They have until {with_zone(deadline)}.", kind: :success)
  }

  <section class="reading">
    <h2>"A keeper's deadline"</h2>
    <p class="muted">
      "If a keeper needs longer than their 21 days, set a time up to 90 days from now, in your own time zone. It covers everything that they have yet to answer, and they're mailed it. If you bring a deadline forward, it has to be at least seven days away."
    </p>
    // allow(unchecked-edit): the fields start blank, and the desk above shows each deadline as it is.
    <form
      on.submit={
        await set(form)
        form.reset()
      }
    >
      <div class="pair">
        <div>
          <label>
            "Keeper"
            <combobox.SearchableSelect
              name="keeper"
              options={matching(keepers, @search)}
              on.search={@search = value}
              not_an_option="Choose a keeper who has something to answer."
              required
            />
          </label>
        </div>
        <Field label="Answer before" name="deadline" type="datetime-local" required/>
      </div>
      <div><button>"Set the deadline"</button></div>
    </form>
  </section>
}
