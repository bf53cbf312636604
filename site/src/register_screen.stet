// The register of keepers. It's a plain document, without the app around it, for anyone to read or
// print.
import locale
import extra/data_table
import ../../src/register { Entry, FormerKeeper }
import ./layout { Layout }
import ./wording { standing, where_original_is }

view RegisterScreen() at "/register" in Layout {
  live published = await Server.register.get()

  <title>"Register of Keepers"</title>
  <main class="register">
    <nav class="row">
      <a href="/">"The Family Papers Draw"</a>
      <button class="ghost end" on.click={Window.print()}>"Print"</button>
    </nav>
    <header>
      <h1>"Register of Keepers"</h1>
      <p>
        if @published is some(published) {
          "The family's papers and heirlooms, entrusted by a draw made on {locale.moment_date(published.made_at, :long)}"
        } else {
          "The keepers will be entered here once the draw has been made."
        }
      </p>
    </header>
    if @published is some(published) { <Entries entries={published.entries}/> }
  </main>
}

view Entries(entries: List<Entry>) {
  live columns = [
    data_table.column("number", "No.", width: 72),
    data_table.column("title", "Item", width: 340, cell_class: "wrap card-top"),
    data_table.column("keeper", "Keeper", cell_class: "wrap"),
    data_table.column("since", "Standing", cell_class: "wrap"),
  ]
  live table = data_table.table(
    entries,
    entry => "{entry.number}",
    @columns,
    default_sort: "number",
    is_paged: false,
  )

  <data_table.Table table={@table} label="Keepers">
    view cell(entry, field) {
      match field {
        "number" => "{entry.number}"
        "title" => <div><b>{entry.title}</b><small>{entry.summary}</small></div>
        "keeper" => <div>
          <span class="keeper">{entry.keeper else "None"}</span>
          if not entry.former_keepers.is_empty() {
            <small class="former">
              "Passed on from {entry.former_keepers.map(with_reason).join(", ")}"
            </small>
          }
        </div>
        else => <div>
          <span class="standing">{standing(entry)}</span>
          <small>{locale.moment_date(entry.since)}</small>
          if entry.original is some(original) {
            <small class="original">{where_original_is(original)}</small>
          }
        </div>
      }
    }
  </data_table.Table>
}

fn with_reason(former: FormerKeeper) -> Text {
  "{former.name} ({if former.has_lapsed { "no answer" } else { "declined" }})"
}
