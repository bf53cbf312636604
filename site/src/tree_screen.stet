// The family tree, beside whoever is selected in it.
import extra/tree_view
import extra/viewers/trees
import ../../share/chances { in_person, slices }
import ../../share/tree { Line, above, end_of, line_key }
import ../../src/account
import ../../src/family { Family }
import ../../src/schedule
import ./fan_chart { FanChart }
import ./layout { Shell }
import ./person_form { NewPersonDialog }
import ./person_panel { PersonPanel }

view TreeScreen(edit line: Text = "") at "/tree" in Shell {
  live me = await Server.account.me()
  live status = await Server.schedule.status()
  live everyone = await Server.family.get()
  live lines = @everyone.tree.all_lines()
  live selected = @lines.first_where(it => line_key(it) == @line)
    else @lines.first_where(it => @me.confirmed_line == it)
    else @lines.first()
  var is_starting = false

  <title>"The family tree"</title>
  <hgroup>
    <h1>"The family tree"</h1>
    <p>
      "{@everyone.entrants.size.with_noun("relative is", "relatives are")} taking part. At each fork, the chance divides equally among the lines that have one."
    </p>
  </hgroup>
  if @selected is some(selected) {
    if not @everyone.entrants.is_empty() {
      <FanChart everyone={@everyone} selected={selected} on.select={@line = value}/>
    }
    <div class="beside">
      // The outline scrolls to its selection, so it isn't given one until someone has chosen.
      <Outline everyone={@everyone} lines={@lines} selected={@line} on.select={@line = value}/>
      <PersonPanel
        everyone={@everyone}
        line={selected}
        may_edit={@me.is_historian and not @status.phase.is_frozen}
        key={line_key(selected)}
      />
    </div>
  } else {
    <div class="empty">
      <p>"The tree begins with the ancestors that everyone shares."</p>
      <button class="primary" on.click={@is_starting = true}>"Record the shared ancestors"</button>
    </div>
  }
  if @is_starting {
    <NewPersonDialog title="The shared ancestors" parent={none} on.close={@is_starting = false}/>
  }
}

// Someone who descends through two lines has a row in each.
view Outline(everyone: Family, lines: [Line], selected: Str, on.select: Text) {
  var closed = Set<Text>()
  live odds = Map.of(slices(everyone.entrants), slice => (line_key(slice.line), slice.one_in))
  live keys = lines.map(line => line_key(line))
  live open = @keys.filter(key => not @closed.has(key))
  live content = trees.from_records(lines, line => row_for(everyone, line), parent_key)
  live outline = tree_view.tree(
    @content,
    selected: selected,
    open: @open,
    selects_branches: true,
    on.select: on.select(value),
    on.open: @closed = Set.of(lines.filter_map(parent_key).filter(key => not value.has(key))),
  )

  <tree_view.Rows tree={@outline} label="Descendants" class="outline">
    view row(it) {
      <tree_view.TreeRow tree={@outline} row={it}>
        <span class="outline-name">{it.label}</span>
        if @odds.get("{it.id}.{in_person}") is some(one_in) {
          <span class="badge primary">"1 in {one_in}"</span>
        } else if it.depth > 0 and @odds.get(it.id) is some(one_in) {
          <small class="muted">"line has 1 in {one_in}"</small>
        }
      </tree_view.TreeRow>
    }
  </tree_view.Rows>
}

fn row_for(everyone: Family, line: Line) -> trees.Item {
  trees.Item { id: line_key(line), label: everyone.tree.name_of(end_of(line)) }
}

fn parent_key(line: Line) -> Text? {
  if line.size > 1 { line_key(above(line)) } else { none }
}
