// The historian's count and list of the items at each stage, after the draw.
import extra/data_table
import ../../share/tree { Tree }
import ../../src/desk { Row, Stage }
import ./deadline_form { DeadlineForm }
import ./person_options { options_for }
import ./wording { with_zone }

pub view WhatsLeft(family_tree: Tree) {
  live loaded = Server.desk.list()
  live columns = [
    data_table.column("title", "Item", sortable: false, cell_class: "wrap card-top"),
    data_table.column("keeper", "Keeper", sortable: false, cell_class: "wrap"),
    data_table.column("holder", "Where it stands", sortable: false, cell_class: "wrap"),
    data_table.column(
      "stage",
      "Stage",
      options: Stage.all.map(stage => data_table.FilterOption {
        value: stage.name,
        label: stage.label,
      }),
      hidden: true,
    ),
  ]
  live table = data_table.table(
    @loaded,
    row => "{row.number}",
    @columns,
    default_sort: "stage",
    is_paged: false,
  )

  rows = @loaded else return

  <section class="whats-left">
    <h2>"What's left"</h2>
    <dl class="stats">
      for stage in Stage.all {
        <div><dt>{stage.label}</dt><dd>"{rows.count(row => row.stage == stage)}"</dd></div>
      }
    </dl>
    <data_table.GroupedTable
      table={@table}
      label="Items by stage"
      group_by="stage"
      style.max-height="70vh"
    >
      view cell(row, field) {
        match field {
          "title" => <a href="/items/{row.number}">{row.title}</a>
          "keeper" => "{row.keeper else "None"}"
          else => <span class="progress-note">{progress(row)}</span>
        }
      }
      view subtotal(_group, _field) {}
    </data_table.GroupedTable>
  </section>

  keepers = family_tree.people.keys().filter(person => {
    rows.any(row => row.stage is :awaiting_answer and row.keepers_number == person)
  })

  if not keepers.is_empty() {
    <DeadlineForm keepers={options_for(family_tree, keepers)}/>
  }
}

fn progress(row: Row) -> Text {
  match row.stage {
    :awaiting_answer => match row.deadline {
      some(deadline) => "Has until {with_zone(deadline)}"
      none => "Their account is disabled"
    }
    :to_be_sent | :on_the_way => "From {row.holder} to {row.keeper else "the historian"}"
    :received | :remaining => "With {row.holder}"
  }
}
