// The first screen, which says what each person has to do next.
import ../../src/account { Me }
import ../../src/family
import ../../src/schedule { Status }
import ./copy_requests { CopyRequests }
import ./descent { Introduction }
import ./historian_steps { HistorianSteps }
import ./keeping { Keeping }
import ./layout { Shell }
import ./parcels { Parcels }
import ./relative_steps { RelativeSteps }
import ./seal_note { SealNote }
import ./whats_left { WhatsLeft }
import ./wording { in_full }

view Home() at "/" in Shell {
  live me = await Server.account.me()

  <h1>
    if @me.is_historian and @me.person is none {
      "The historian's desk"
    } else {
      "Welcome, {@me.name}"
    }
  </h1>
  if @me.is_family { <FamilyHome me={@me}/> } else { <Introduction me={@me}/> }
}

// A newcomer would be refused these queries, so they can't be the screen's own.
view FamilyHome(me: Me) {
  live loaded_family = Server.family.get()
  live loaded_status = Server.schedule.status()

  everyone = @loaded_family else return
  status = @loaded_status else return

  <p class="lead">{news(status)}</p>
  if status.phase is :drawn {
    <div class="row">
      <a class="button" href="/draw">"See the rounds"</a>
      <a class="button" href="/draw?part=checking">"Check the draw"</a>
      <a class="button" href="/register">"Read the register"</a>
    </div>
    if me.person is some(person) { <Keeping person={person}/> }
    if me.is_historian { <WhatsLeft family_tree={everyone.tree}/> }
    <Parcels/>
    <CopyRequests/>
  }
  if not status.phase.is_frozen {
    if me.person is some(person) {
      <RelativeSteps me={me} person={person} everyone={everyone} status={status}/>
    }
    if me.is_historian { <HistorianSteps everyone={everyone} status={status}/> }
    if status.seal is some(seal) { <SealNote seal={seal}/> }
  }
}

fn news(status: Status) -> Text {
  closing = status.closes_at.map(in_full) else ""
  match status.phase {
    :preparing => "The tree and the items are being recorded. Entries haven't opened yet."
    :open => "Entries close on {closing}. The draw is made at that moment, once."
    :closed => "Entries have closed, and the draw is being made."
    :drawn => "Entries closed on {closing}, and the draw has been made."
  }
}
