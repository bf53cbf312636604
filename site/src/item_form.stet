// The forms in which the historian describes an item.
import editing { Draft }
import widgets/dialog
import ../../share/catalog { Description, Kind }
import ../../src/items { Item }
import ./layout { Field }

pub view NewItemDialog(on.close) {
  var draft = Draft<Description>.blank()

  <dialog.Dialog aria-label="New item" on.close={on.close()}>
    <form
      edits={edit @draft}
      key={1}
      on.submit={
        _ = await Server.items.add(form)
        on.close()
      }
    >
      <h2>"New item"</h2>
      <DescriptionFields draft={edit @draft}/>
      <footer>
        <button type="button" on.click={on.close()}>"Cancel"</button>
        <button class="primary">"Add to the catalog"</button>
      </footer>
    </form>
  </dialog.Dialog>
}

pub view EditItemDialog(item: Item, on.close) {
  var draft = Draft.of(item.description)

  <dialog.Dialog aria-label="Edit the item" on.close={on.close()}>
    <form
      edits={edit @draft}
      key={item.number}
      on.submit={
        await Server.items.update(item.number, form)
        on.close()
      }
    >
      <h2>"Edit the item"</h2>
      <DescriptionFields draft={edit @draft}/>
      <footer>
        <button type="button" on.click={on.close()}>"Cancel"</button>
        <button class="primary">"Save"</button>
      </footer>
    </form>
  </dialog.Dialog>
}

view DescriptionFields(edit draft: Draft<Description>) {
  <Field label="Title" value={edit @draft.title} required autofocus/>
  <div class="pair">
    <label>
      "Kind"
      <select value={edit @draft.kind}>
        for kind in Kind.all { <option value={kind.name}>{kind.label}</option> }
      </select>
    </label>
    <Field label="Dates" value={edit @draft.dates} placeholder="about 1890"/>
  </div>
  <div>
    <label>
      "Its story, and the care it needs" <textarea rows="4" value={edit @draft.story}></textarea>
    </label>
  </div>
  <small class="muted">
    "The title, kind and dates go in the public register. The story stays in the family."
  </small>
}
