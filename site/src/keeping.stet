// What someone has been drawn for, and their buttons to accept or decline it.
import widgets/dialog
import ../../src/custody
import ../../src/items { Item }
import ./item_picture { ItemLine }
import ./wording { with_zone }

pub view Keeping(person: Int) {
  live catalog = Server.items.list()

  kept = (@catalog else return).filter(item => item.keeper?.person == person)

  <section class="reading">
    <h2>"In your keeping"</h2>
    if kept.is_empty() {
      <p class="muted">
        "You aren't the keeper of anything. You can ask for a copy of any of "
        <a href="/items">"the items"</a> "."
      </p>
    } else {
      <ul class="list kept">
        for item in kept {
          <li><ItemLine item={item}/><KeeperButtons item={item}/></li>
        }
      </ul>
    }
  </section>
}

pub view KeeperButtons(item: Item) {
  live title = item.description.title

  fn decline() {
    detail = "It will pass to the next person drawn who ranked it, and can't come back to you."
    if await dialog.confirm(
      "Give up {@title}?",
      detail: detail,
      accept: "Pass it on",
      is_destructive: true,
    ) {
      await Server.custody.decline(item.number)
    }
  }

  <span class="row">
    if item.keeper?.is_accepted == true {
      <span class="badge success">
        if item.original is none { "Received" } else { "Accepted" }
      </span>
      if item.original?.is_sent != true {
        <button class="ghost" aria-label="Give up {@title}" on.click={await decline()}>
          "Give up"
        </button>
      }
    } else {
      <button
        class="primary"
        aria-label="Accept {@title}"
        on.click={await Server.custody.accept(item.number)}
      >
        "Accept"
      </button>
      <button aria-label="Decline {@title}" on.click={await decline()}>"Decline"</button>
    }
  </span>
  if item.keeper?.deadline is some(deadline) {
    <small class="deadline">"Answer before {with_zone(deadline)}, or it passes on."</small>
  }
}
