// One person in the tree, with their chance and the historian's buttons.
import calls
import widgets/dialog
import ../../share/tree { Line, Person, Tree, end_of }
import ../../src/ancestry
import ../../src/family { Family }
import ./chance_trace { ChanceTrace }
import ./person_form { EditPersonDialog, NewPersonDialog }

pub view PersonPanel(everyone: Family, line: Line, may_edit: Bool) {
  number = end_of(line)
  person = everyone.tree.people.get(number) else return

  <aside class="card stack">
    <hgroup><h2>{person.name}</h2><p>{person.years}</p></hgroup>
    if line.size > 1 {
      <ChanceTrace everyone={everyone} line={line}/>
    } else {
      <p class="muted">"Every chance begins here. Choose a descendant to trace theirs."</p>
    }
    if may_edit {
      <PersonButtons family_tree={everyone.tree} number={number} person={person}/>
    }
  </aside>
}

view PersonButtons(family_tree: Tree, number: Int, person: Person) {
  live decision = calls.deciding_on(person.label())
  var is_adding = false
  var is_editing = false

  <div class="row">
    <button on.click={@is_adding = true}>"Add a child"</button>
    <button class="ghost" on.click={@is_editing = true}>"Edit"</button>
    <button
      class="ghost"
      on.click={
        if await dialog.confirm(
          "Remove {person.name} from the tree?",
          accept: "Remove them",
          is_destructive: true,
        ) {
          await Server.ancestry.remove(number, @decision.seen)
        }
      }
    >
      "Remove"
    </button>
  </div>
  if @is_adding {
    <NewPersonDialog
      title="A child of {person.name}"
      parent={number}
      on.close={@is_adding = false}
    />
  }
  if @is_editing {
    <EditPersonDialog family_tree={family_tree} number={number} on.close={@is_editing = false}/>
  }
}
