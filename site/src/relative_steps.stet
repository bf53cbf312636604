// What a relative has to do before the draw.
import ../../share/tree { Line, end_of }
import ../../src/account { Me }
import ../../src/family { Family }
import ../../src/rankings
import ../../src/schedule { Status }
import ./chance_trace { ChanceTrace }
import ./descent { Descent }
import ./step { Step }

pub view RelativeSteps(me: Me, person: Int, everyone: Family, status: Status) {
  live loaded_ranking = Server.rankings.mine()

  own_ranking = @loaded_ranking else return
  lines = everyone.tree.lines_to(person)
  entry: read Line? = everyone.entrants.first_where(line => end_of(line) == person)

  // A ranking outlasts a place that was taken back, but doesn't count until the new one is
  // confirmed.
  ranked = if entry is none { 0 } else { own_ranking?.size else 0 }

  <ol class="steps">
    <Step
      number={1}
      title="Confirm your descent"
      is_done={lines.any(line => me.confirmed_line == line)}
    >
      <Descent me={me} family_tree={everyone.tree} lines={lines}/>
    </Step>
    <Step number={2} title="Rank what you'd care for" is_done={ranked > 0}>
      if ranked > 0 {
        <p>
          "You're in the draw, with {ranked.with_noun("item", "items")} ranked. "
          <a href="/ranking">"Change your ranking"</a>
        </p>
      } else if status.phase is :open and me.confirmed_line is not none {
        <p class="muted">"You can only be given what you rank. Nobody else sees your list."</p>
        <div><a class="button primary" href="/ranking">"Rank the items"</a></div>
      } else {
        <p class="muted">
          "You can do this once entries are open and you've confirmed your descent."
        </p>
      }
    </Step>
    <Step number={3} title="Trace your chance" is_done={entry is not none}>
      if entry is some(line) {
        <ChanceTrace everyone={everyone} line={line}/>
        <small class="muted">"This can change until entries close, as others enter."</small>
      } else {
        <p class="muted">
          "Chances divide equally at each fork of "
          <a href="/tree">"the tree"</a>
          ". Yours will be here once you've entered."
        </p>
      }
    </Step>
  </ol>
}
