// How the draw works, and once it's been made, its record.
import locale
import widgets/tabs
import ../../src/drawing
import ../../src/family
import ../../src/schedule
import ./draw_check { DrawCheck }
import ./draw_rounds { Rounds }
import ./layout { Shell }
import ./seal_note { SealNote }

table Part | label: Str {
  rounds   | "The rounds"
  checking | "Check it"
  rules    | "The rules"
}

view DrawScreen(edit part: Part = :rounds) at "/draw" in Shell {
  live status = await Server.schedule.status()
  live everyone = await Server.family.get()
  live record = await Server.drawing.record()

  <title>"The draw"</title>
  if @record is some(record) and @status.seal is some(seal) {
    <hgroup>
      <h1>"The draw"</h1>
      <p>
        "Made on {locale.moment_date(record.made_at, :long)}, among {@everyone.entrants.size.with_noun("relative", "relatives")}"
      </p>
    </hgroup>
    <div>
      <tabs.Tabs
        id="parts"
        aria-label="The draw"
        items={Part.all}
        selected={@part}
        on.select={@part = value}
      >
        view label(tab) { {tab.label} }
      </tabs.Tabs>
      <tabs.Panel id="parts" class="stack reading">
        match @part {
          :rounds => <Rounds everyone={@everyone} record={record.turns}/>
          :checking => <DrawCheck family_tree={@everyone.tree} record={record} seal={seal}/>
          :rules => <Rules/>
        }
      </tabs.Panel>
    </div>
  } else {
    <hgroup>
      <h1>"The draw"</h1><p>"It's made once, when entries close. This is how it works."</p>
    </hgroup>
    <Rules/>
    if @status.seal is some(seal) { <SealNote seal={seal}/> }
  }
}

view Rules() {
  <dl class="rules">
    <dt>"Every branch has the same standing"</dt>
    <dd>
      "Each turn starts at the shared ancestors and goes down the tree. At each fork, every line that has someone taking part is equally likely. A parent who enters counts as one line beside each child's."
    </dd>
    <dt>"Winners sit out"</dt>
    <dd>
      "A branch that has won waits until the others have had a turn, which makes a round. The same goes for the lines within a branch."
    </dd>
    <dt>"You get your highest choice that's left"</dt>
    <dd>
      "If nothing on your list is left, your branch keeps its turn, and it goes to someone else there. What nobody ranks remains with the historian."
    </dd>
    <dt>"Everyone enters once"</dt>
    <dd>"If you descend through two lines, you choose which to enter through."</dd>
    <dt>"A declined item goes to the next person drawn"</dt>
    <dd>
      "It skips those who didn't rank it. When the items run out, everyone else is drawn as a reserve, so there's never a second draw."
    </dd>
    <dt>"A keeper has 21 days to answer"</dt>
    <dd>
      "An item that they haven't accepted or declined by then passes on as a declined one does. The historian can give them longer, but never less."
    </dd>
  </dl>
}
