// The originals that someone has to send, and those that they're waiting for.
import calls
import editing { Draft }
import widgets/dialog
import widgets/toasts
import ../../src/handover { Parcel, Party }

pub view Parcels() {
  live loaded = Server.handover.mine()

  parcels = @loaded else return

  if not parcels.to_send.is_empty() {
    <section class="reading to-send">
      <h2>"To send"</h2>
      for group in by_recipient(parcels.to_send) key group[0].to {
        <h3>"To {group[0].recipient}"</h3>
        for parcel in group { <ParcelToSend parcel={parcel}/> }
      }
    </section>
  }
  if not parcels.awaited.is_empty() {
    <section class="reading awaited">
      <h2>"Waiting for"</h2>
      for parcel in parcels.awaited { <AwaitedParcel parcel={parcel}/> }
    </section>
  }
}

// This doesn't go by name, since cousins can share one.
fn by_recipient(parcels: [Parcel]) -> List<List<Parcel>> {
  var groups = Map<Party, List<Parcel>>()
  for parcel in parcels { groups.get_or_insert(parcel.to, []).push(parcel) }
  groups.values().sorted_by(group => group[0].recipient[..])
}

view ParcelToSend(parcel: Parcel) {
  live decision = calls.deciding_on(parcel)

  <article class="card stack parcel">
    <Heading parcel={parcel}/>
    if parcel.recipients_note.is_blank() {
      <p class="muted">"There's no delivery note."</p>
    } else {
      <blockquote class="prose">{parcel.recipients_note}</blockquote>
    }
    if parcel.is_sent {
      if not parcel.senders_note.is_blank() {
        <p class="prose">"Your note: " <q>{parcel.senders_note}</q></p>
      }
      <div>
        <button
          class="ghost"
          aria-label="Take back the mark on {parcel.title}"
          on.click={await Server.handover.take_back_mark(@decision.seen)}
        >
          "Take back the mark"
        </button>
      </div>
    } else {
      <form on.submit={await Server.handover.mark_sent(@decision.seen, form)}>
        <textarea
          name="note"
          rows="1"
          aria-label="Note to go with {parcel.title}"
          placeholder="A note if you like, such as a tracking number"
          data-never-store=""
        ></textarea>
        <div><button aria-label="Mark {parcel.title} as sent">"Mark as sent"</button></div>
      </form>
    }
  </article>
}

view AwaitedParcel(parcel: Parcel) {
  var draft = Draft.of(parcel.recipients_note)

  fn confirm_arrival() {
    if await dialog.confirm(
      "Do you have {parcel.title}?",
      detail: "This can't be undone, and it erases both notes.",
      accept: "Yes, it has arrived",
    ) {
      await Server.handover.confirm_arrival(parcel.item)
    }
  }

  <article class="card stack parcel">
    <Heading parcel={parcel}/>
    <p class="muted">"From {parcel.sender}"</p>
    if not parcel.senders_note.is_blank() {
      <blockquote class="prose">{parcel.senders_note}</blockquote>
    }
    <form
      edits={edit @draft}
      key={parcel.item}
      on.submit={
        await Server.handover.write_note(parcel.item, form)
        toasts.show("Your note has been saved.")
      }
    >
      <label>
        "Delivery note, such as an address"
        <textarea
          rows="2"
          aria-label="Delivery note for {parcel.title}"
          value={edit @draft}
          data-never-store=""
        ></textarea>
        <small>"Only you and {parcel.sender} see it."</small>
      </label>
      <div class="row">
        <button aria-label="Save the note for {parcel.title}">"Save the note"</button>
        <button
          type="button"
          aria-label="{parcel.title} has arrived"
          on.click={await confirm_arrival()}
        >
          "It has arrived"
        </button>
      </div>
    </form>
  </article>
}

view Heading(parcel: Parcel) {
  <div class="row">
    <a href="/items/{parcel.item}">{parcel.title}</a>
    <span class="badge end" class.success={parcel.is_sent}>
      if parcel.is_sent { "On the way" } else { "Not sent yet" }
    </span>
  </div>
}
