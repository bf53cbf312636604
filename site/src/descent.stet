// Where a relative confirms their descent, and where anyone writes to the historian.
import ../../share/tree { Line, Tree }
import ../../src/account { Me }
import ../../src/places

// What someone sees until the historian has given them a place.
pub view Introduction(me: Me) {
  <div class="card stack short">
    <h2>"Tell the historian who you are"</h2>
    <p class="muted">
      "The tree and the papers are only for the family. Say who your parents and grandparents are, and she'll give you your place."
    </p>
    <MessageForm sent={me.message}/>
  </div>
}

pub view Descent(me: Me, family_tree: Tree, lines: [Line]) {
  var is_objecting = false

  if me.confirmed_line is some(line) and not lines.has(line) {
    <p class="alert warning">
      "The historian has corrected your line since you confirmed it. Please check it again."
    </p>
  }
  if lines.size > 1 {
    <p class="muted">
      "You descend through more than one line. Everyone enters once, so choose the line to enter through. You can change it until entries close."
    </p>
  }
  for line in lines key tree.line_key(line) {
    names = line.map(number => family_tree.name_of(number)).join(" › ")
    <div class="descent">
      <p>{names}</p>
      if me.confirmed_line == line {
        <span class="badge success">"Confirmed"</span>
      } else {
        <button aria-label="Confirm {names}" on.click={await Server.places.confirm_descent(line)}>
          "Confirm this line"
        </button>
      }
    </div>
  }
  if @is_objecting or me.message is not none {
    <MessageForm sent={me.message}/>
  } else {
    <div>
      <button class="link" on.click={@is_objecting = true}>"Something here is wrong"</button>
    </div>
  }
}

view MessageForm(sent: Text?) {
  if sent is some(message) {
    <p role="status">"The historian has your message:"</p>
    <blockquote class="prose">{message}</blockquote>
  }
  <form
    on.submit={
      await Server.places.tell_historian(form)
      form.reset()
    }
  >
    <div>
      <label>
        "Message to the historian" <textarea name="message" rows="3" required></textarea>
      </label>
    </div>
    <div>
      <button>
        if sent is none { "Send" } else { "Send this instead" }
      </button>
    </div>
  </form>
}
