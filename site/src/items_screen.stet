// The catalog.
import ../../src/account
import ../../src/items { Item }
import ../../src/schedule
import ./item_form { NewItemDialog }
import ./item_picture { ItemPicture }
import ./layout { Shell }
import ./wording { whereabouts }

view ItemsScreen() at "/items" in Shell {
  live me = await Server.account.me()
  live status = await Server.schedule.status()
  live catalog = await Server.items.list()
  var is_adding = false

  <title>"The items"</title>
  <header>
    <hgroup>
      <h1>"The items"</h1><p>"{@catalog.size.with_noun("item", "items")} in the catalog"</p>
    </hgroup>
    if @me.is_historian and not @status.phase.is_frozen {
      <button class="primary" on.click={@is_adding = true}>"Record an item"</button>
    }
  </header>
  if @catalog.is_empty() {
    <p class="empty">"No letters, portraits or heirlooms have been recorded yet."</p>
  }
  <ul class="catalog">
    for item in @catalog {
      <ItemCard item={item} is_drawn={@status.phase is :drawn}/>
    }
  </ul>
  if @is_adding { <NewItemDialog on.close={@is_adding = false}/> }
}

view ItemCard(item: Item, is_drawn: Bool) {
  <li class="card">
    <ItemPicture item={item}/>
    <h2><a href="/items/{item.number}">{item.description.title}</a></h2>
    <p class="muted">"No. {item.number} · {item.description.summary()}"</p>
    if is_drawn { <p class="whereabouts">{whereabouts(item)}</p> }
  </li>
}
