// What the historian has to do before the draw.
import ../../src/family { Family }
import ../../src/items
import ../../src/people
import ../../src/schedule { Status }
import ./schedule_forms { CloseNowButton, ClosingForm, OpeningForm }
import ./step { Step }

pub view HistorianSteps(everyone: Family, status: Status) {
  live catalog = Server.items.list()
  live accounts = Server.people.list()

  item_count = @catalog?.size else return
  all_accounts = @accounts else return
  descendant_count = everyone.tree.descendants().size
  placed = all_accounts.count(account => account.person is not none)
  messages = all_accounts.count(account => account.message is not none)

  <section class="reading">
    <h2>"Running the draw"</h2>
    <ol class="steps">
      <Step number={1} title="Record the tree" is_done={descendant_count > 0}>
        <p>
          "It has {descendant_count.with_noun("descendant", "descendants")}. "
          <a href="/tree">"Open the tree"</a>
        </p>
      </Step>
      <Step number={2} title="Record the items" is_done={item_count > 0}>
        <p>
          "The catalog has {item_count.with_noun("item", "items")}. "
          <a href="/items">"Open the catalog"</a>
        </p>
      </Step>
      <Step number={3} title="Bring in the family" is_done={placed > 0 and messages == 0}>
        <p>
          "{placed.with_noun("relative has", "relatives have")} a place. "
          if messages > 0 {
            <strong>"{messages.with_noun("message is", "messages are")} waiting. "</strong>
          }
          <a href="/people">"Invite and place people"</a>
        </p>
      </Step>
      <Step number={4} title="Set the closing time" is_done={status.closes_at is not none}>
        if status.closes_at is some(closes_at) {
          <ClosingForm closes_at={closes_at}/>
          if placed > 0 and everyone.entrants.size == placed { <CloseNowButton/> }
        } else {
          <OpeningForm/>
        }
      </Step>
    </ol>
  </section>
}
