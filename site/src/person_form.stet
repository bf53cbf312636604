// The forms in which the historian records someone in the tree.
import editing { Draft }
import widgets/combobox
import widgets/dialog
import ../../share/tree { Name, Tree, Years }
import ../../src/ancestry { Details }
import ./layout { Field }
import ./person_options { matching, options_for }

pub view NewPersonDialog(title: Str, parent: Int?, on.close) {
  fn add(name: Name, years: Years) {
    _ = await Server.ancestry.add(Details { name, years, parent: parent.map(number => "{number}") })
    await on.close()
  }

  <dialog.Dialog aria-label={title} on.close={on.close()}>
    <form on.submit={await add(form)}>
      <h2>{title}</h2>
      <Field
        label="Name"
        name="name"
        placeholder={if parent is none { "Josiah and Edith Hale" }}
        required
        autofocus
      />
      <Field label="Years" name="years" placeholder="1921–2004, or b. 1958"/>
      <footer>
        <button type="button" on.click={on.close()}>"Cancel"</button>
        <button class="primary">"Add to the tree"</button>
      </footer>
    </form>
  </dialog.Dialog>
}

pub view EditPersonDialog(family_tree: Tree, number: Int, on.close) {
  live saved = Server.ancestry.details(number)

  if @saved is some(saved) {
    <dialog.Dialog aria-label="Edit {saved.name}" on.close={on.close()}>
      <PersonEditor family_tree={family_tree} number={number} saved={saved} on.close={on.close()}/>
    </dialog.Dialog>
  }
}

view PersonEditor(family_tree: Tree, number: Int, saved: Details, on.close) {
  var draft = Draft.of(saved)
  live others = options_for(family_tree, family_tree.people.keys().filter(other => other != number))

  <form
    edits={edit @draft}
    key={number}
    on.submit={
      await Server.ancestry.update(number, form)
      on.close()
    }
  >
    <h2>"Edit {saved.name}"</h2>
    <Field label="Name" value={edit @draft.name} required autofocus/>
    <Field label="Years" value={edit @draft.years}/>
    if saved.parent is not none {
      <ParentField
        label="Parent"
        choices={@others}
        saved={saved.parent}
        parent={edit @draft.parent}
      />
      <ParentField
        label="Second parent"
        choices={@others}
        saved={saved.second_parent}
        parent={edit @draft.second_parent}
      />
      <small class="muted">
        "Give a second parent only if they descend from the shared ancestors too."
      </small>
    }
    <footer>
      <button type="button" on.click={on.close()}>"Cancel"</button>
      <button class="primary">"Save"</button>
    </footer>
  </form>
}

view ParentField(label: Str, choices: [combobox.Option], saved: Text?, edit parent: Draft<Text?>) {
  var search = ""

  <div>
    <label>
      {label}
      <combobox.SelectField
        value={edit @parent}
        options={matching(choices, @search)}
        saved={choices.first_where(it => saved == it.value)}
        on.search={@search = value}
      />
    </label>
  </div>
}
