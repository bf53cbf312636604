// What the historian has changed while entries were open.
import locale
import extra/data_table
import ../../src/changes
import ./layout { Shell }

view ChangesScreen() at "/changes" in Shell {
  live entries = await Server.changes.list()
  live columns = [
    data_table.column("summary", "Change", sortable: false, cell_class: "wrap card-top"),
    data_table.column("by", "By", sortable: false, width: 160, cell_class: "wrap"),
    data_table.column("at", "When", sortable: false, width: 210),
  ]
  live table = data_table.table(@entries, entry => "{entry.number}", @columns)

  <title>"Changes"</title>
  <hgroup>
    <h1>"Changes"</h1>
    <p>"What was changed while entries were open, newest first. Nobody can alter this list."</p>
  </hgroup>
  <data_table.Table table={@table} label="Changes" empty="Nothing has been changed.">
    view cell(entry, field) {
      match field {
        "summary" => <div class="change">
          <b>{entry.summary}</b>
          for index, line in entry.details key index { <small>{line}</small> }
        </div>
        "by" => "{entry.by}"
        else => "{locale.date_time(entry.at)}"
      }
    }
  </data_table.Table>
  <data_table.Footer table={@table}/>
}
