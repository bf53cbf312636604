// Where the historian opens entries, and changes when they close.
import calls
import widgets/dialog
import ../../src/schedule
import ./layout { Field }
import ./wording { in_full }

pub view OpeningForm() {
  fn open(closes_at: Moment) {
    detail = "They'll close on {in_full(closes_at)}. The draw is then made among whoever has entered, and can't be made again."
    if await dialog.confirm("Open entries?", detail: detail, accept: "Open them") {
      await Server.schedule.open(closes_at)
    }
  }

  <form class="inline-form" on.submit={await open(form)}>
    <Field label="Entries close" name="closes_at" type="datetime-local" required/>
    <button class="primary">"Open entries"</button>
  </form>
}

pub view ClosingForm(closes_at: Moment) {
  live decision = calls.deciding_on(closes_at)

  <form
    class="inline-form"
    on.submit={
      await Server.schedule.move_closing(@decision.seen, form)
      form.reset()
    }
  >
    <Field label="A new closing time" name="closes_at" type="datetime-local" required/>
    <button>"Move the closing time"</button>
  </form>
}

pub view CloseNowButton() {
  fn close() {
    detail = "The tree and the rankings freeze, and the draw is made at once. Nobody can draw again, including you."
    if await dialog.confirm(
      "Close entries now?",
      detail: detail,
      accept: "Close and draw",
      is_destructive: true,
    ) {
      await Server.schedule.close_now()
    }
  }

  <div class="row">
    <span>"Everyone with a place has entered."</span>
    <button on.click={await close()}>"Close entries early"</button>
  </div>
}
