// Where a relative privately ranks what they'd care for.
import icons { Icon }
import extra/sortable { Sortable }
import widgets/dialog
import ../../share/phase { Phase }
import ../../share/ranking { Ranking, move_before }
import ../../src/account { Me }
import ../../src/items { Item }
import ../../src/rankings
import ../../src/schedule
import ./item_picture { ItemLine }
import ./layout { Shell }

view RankingScreen() at "/ranking" in Shell {
  live me = await Server.account.me()
  live status = await Server.schedule.status()
  live catalog = await Server.items.list()
  live saved = await Server.rankings.mine()
  live order = with_pending_moves(@saved else [])
  live ranked = @order.filter_map(number => @catalog.first_where(item => item.number == number))

  // A row that's been dragged stays where it was dropped while the move is being saved.
  fn with_pending_moves(take own: Ranking) -> Ranking {
    for call in Server.rankings.move.pending {
      move_before(edit own, call.args.item, call.args.before)
    }

    own
  }

  <title>"Your ranking"</title>
  <hgroup><h1>"Your ranking"</h1><p>"Only you can see this list. The historian can't."</p></hgroup>
  if obstacle(@me, @status.phase) is some(reason) {
    <p class="alert">{reason}</p>
    <ol class="list short ranking">
      for index, item in @ranked {
        <li><span class="rank">"{index + 1}"</span><ItemLine item={item}/></li>
      }
    </ol>
  } else {
    <div class="beside">
      <Ranked ranked={@ranked} has_entered={@saved is not none}/>
      <Unranked unranked={@catalog.filter(item => not @order.has(item.number))}/>
    </div>
  }
}

// Why someone can't change their ranking now.
fn obstacle(me: Me, now: Phase) -> Text? {
  if now.is_frozen {
    return "Entries have closed, so rankings can no longer be changed."
  }

  if me.confirmed_line is none { return "Confirm your descent on the home screen first." }
  if now is :preparing {
    return "You can rank the items once the historian opens entries."
  }

  none
}

view Ranked(ranked: [Item], has_entered: Bool) {
  fn withdraw() {
    if await dialog.confirm(
      "Withdraw from the draw?",
      detail: "Your ranking will be erased.",
      accept: "Withdraw",
      is_destructive: true,
    ) {
      await Server.rankings.withdraw()
    }
  }

  <div class="card stack">
    <h2>"What you'd care for"</h2>
    if ranked.is_empty() {
      <p class="empty">
        if has_entered {
          "All that you ranked has left the catalog. Add something else."
        } else {
          "Add an item, and you're in the draw."
        }
      </p>
    } else {
      <Sortable
        class="ranking"
        items={ranked}
        id={item => item.number}
        name={item => item.description.title}
        label="Your ranking"
        on.move={Server.rankings.move(value.id, value.before)}
      >
        view row(item) {
          <span class="rank">"{(ranked.find(item) else 0) + 1}"</span>
          <ItemLine item={item}/>
          <button
            class="ghost icon small"
            aria-label="Remove {item.description.title}"
            on.click={await Server.rankings.remove(item.number)}
          >
            <Icon name={icons.x}/>
          </button>
        }
      </Sortable>
    }
    <small class="muted">
      "Drag what you want most to the top. Each change is saved at once. Whenever you're drawn you get the highest item that's left. The family, including the historian, will see what you're given and when, and if your list runs out. That can give away much of it, or all of a short one."
    </small>
    if has_entered {
      <div><button class="link" on.click={await withdraw()}>"Withdraw from the draw"</button></div>
    }
  </div>
}

view Unranked(unranked: [Item]) {
  <div class="card stack">
    <h2>"The rest of the catalog"</h2>
    if unranked.is_empty() { <p class="empty">"You've ranked every item."</p> }
    <ul class="list">
      for item in unranked {
        <li>
          <ItemLine item={item}/>
          <button
            class="small"
            aria-label="Add {item.description.title}"
            on.click={await Server.rankings.add(item.number)}
          >
            "Add"
          </button>
        </li>
      }
    </ul>
  </div>
}

// On an item's own screen, while entries are open.
pub view RankButton(number: Int) {
  live loaded = Server.rankings.mine()

  own = @loaded else return

  if own?.find(number) is some(index) {
    <p>"This is number {index + 1} in " <a href="/ranking">"your ranking"</a> "."</p>
  } else {
    <div>
      <button class="primary" on.click={await Server.rankings.add(number)}>
        "Add to my ranking"
      </button>
    </div>
  }
}
