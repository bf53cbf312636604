// The browser makes the draw over again from its seed, so that nobody has to take the server's
// word.
import browser
import icons { Icon }
import json
import ../../share/lottery { is_faithful }
import ../../share/seal { seal_of }
import ../../share/tree { Tree, closest_to, end_of }
import ../../src/account
import ../../src/drawing { Record }
import ../../src/items
import ../../src/rankings
import ../../src/register
import ./register_check { Evidence, findings }
import ./seal_note

pub view DrawCheck(family_tree: Tree, record: Record, seal: Text) {
  live is_order_right = is_faithful(record.seed, record.entrants, record.turns, Map())

  remembered = seal_note.first_seen.value

  <p>"Your browser has just worked these out for itself."</p>
  <ul class="list checks">
    <Check holds={seal_of(record.seed) == seal}>"The seed fits the seal."</Check>
    if not remembered.is_empty() {
      <Check holds={remembered == seal}>
        "The seal is the one that this browser saw before the draw."
      </Check>
    }
    <Check holds={has_proper_entrants(family_tree, record)}>
      "Each entrant was in the draw once, through a line of the tree."
    </Check>
    <Check holds={@is_order_right}>"The seed draws the same people, in the same order."</Check>
    <OwnCheck family_tree={family_tree} record={record}/>
    <RegisterCheck family_tree={family_tree} record={record}/>
  </ul>
  <p class="muted">
    "Rankings are private, so only each entrant can check that they were given the right items, and weren't passed over for one that passed on."
  </p>
  <div>
    <h3>"The seal, published when entries opened"</h3><code class="fingerprint">{seal}</code>
  </div>
  <div><h3>"The seed, revealed by the draw"</h3><code class="fingerprint">{record.seed}</code></div>
  <div class="stack">
    <h3>"Without trusting this site"</h3>
    <p class="muted">
      "A short Python program checks the seal and the order on your own computer. Give it the record, and the seal that you had before the draw."
    </p>
    <div class="row">
      <button on.click={Files.download(File([json.encode(record)], "draw.json"))}>
        "Download the record"
      </button>
      <a class="button" href="/check_draw.py" download="check_draw.py">"Download the program"</a>
    </div>
  </div>
}

fn has_proper_entrants(family_tree: Tree, record: Record) -> Bool {
  (lines, people) = (family_tree.all_lines(), Set.of(record.entrants.map(line => line.last())))
  record.entrants.all(line => lines.has(line)) and people.size == record.entrants.size
}

view OwnCheck(family_tree: Tree, record: Record) {
  live me = Server.account.me()
  live loaded_ranking = Server.rankings.mine()

  some(some(wanted)) = @loaded_ranking else return
  confirmed = @me?.confirmed_line else return
  line = closest_to(confirmed, family_tree.lines_to(end_of(confirmed))) else confirmed
  was_entered = record.entrants.has(line)
  known = Map.of([line], own => (own, wanted))

  <Check holds={was_entered}>"You were in it, through the line that you chose."</Check>
  <Check holds={was_entered and is_faithful(record.seed, record.entrants, record.turns, known)}>
    "Your own ranking was followed."
  </Check>
}

view RegisterCheck(family_tree: Tree, record: Record) {
  live me = Server.account.me()
  live loaded_ranking = Server.rankings.mine()
  live loaded_catalog = Server.items.list()
  live loaded_register = Server.register.get()

  if (@me, @loaded_ranking, @loaded_catalog, @loaded_register)
      is (some(reader), some(wanted), some(catalog), some(published)) {
    evidence = Evidence {
      family_tree,
      record: record.turns,
      reader: reader.person,
      wanted: wanted else [],
    }
    found = findings(evidence, catalog, published?.entries else [])
    <Check holds={found.is_empty()}>
      "Each item in the register went to its winner, and on down the record if it was declined or not answered."
      for finding in found {
        <small class="fault">
          <b>"No. {finding.number}, {finding.title}"</b>": {finding.fault.reason}"
        </small>
      }
    </Check>
  } else {
    // If this were left out, a server could pass by never sending the register.
    <li><div>"The register hasn't been fetched."</div><span class="badge">"Not checked"</span></li>
  }
}

view Check(holds: Bool, children: view()) {
  <li>
    <div>children()</div>
    if holds {
      <span class="badge success"><Icon name={icons.check}/>"True"</span>
    } else {
      <span class="badge danger"><Icon name={icons.x}/>"Not true"</span>
    }
  </li>
}
