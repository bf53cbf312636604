// One item, with its photograph and its story.
import calls
import router
import uploads
import extra/zoomable { Zoomable }
import widgets/dialog
import ../../src/account { Me }
import ../../src/items { Item }
import ../../src/photos
import ../../src/schedule
import ./copy_requests { AskForCopy }
import ./item_form { EditItemDialog }
import ./item_picture { ItemPicture }
import ./keeping { KeeperButtons }
import ./layout { Shell }
import ./ranking_screen { RankButton }
import ./small_copy { small_copy_of }
import ./wording { where_original_is, whereabouts }

view ItemScreen(number: Int) at "/items/{number}" in Shell {
  live me = await Server.account.me()
  live status = await Server.schedule.status()
  live item = await Server.items.one(number)
  live title = @item.description.title

  <title>{@title}</title>
  <hgroup><h1>{@title}</h1><p>"No. {number} · {@item.description.summary()}"</p></hgroup>
  <div class="beside">
    if @item.photo_version is some(version) {
      <Zoomable label="Photograph" class="plate">
        <img src="/photos/{number}?version={version}" alt={@title}/>
      </Zoomable>
    } else {
      <ItemPicture item={@item}/>
    }
    <div class="stack">
      if not @item.description.story.is_blank() { <p class="prose">{@item.description.story}</p> }
      if @status.phase is :drawn { <CustodyCard item={@item} me={@me}/> }
      if @status.phase is :open and @me.confirmed_line is not none { <RankButton number={number}/> }
      if @me.is_historian and not @status.phase.is_frozen { <ItemButtons item={@item}/> }
    </div>
  </div>
}

view CustodyCard(item: Item, me: Me) {
  <div class="card stack">
    <h2>{whereabouts(item)}</h2>
    if item.original is some(original) { <p class="muted">{where_original_is(original)}</p> }
    if item.keeper is some(keeper) and me.person == keeper.person {
      <KeeperButtons item={item}/>
    } else if item.keeper is not none or not me.is_historian {
      <AskForCopy number={item.number}/>
    }
  </div>
}

view ItemButtons(item: Item) {
  live decision = calls.deciding_on(item.description)
  var is_editing = false

  action attach(file: File, number: Int) {
    overlap if running

    _ = await uploads.send(file, () => {
      small_copy = await small_copy_of(file)
      await Server.photos.set(number, file, small_copy)
    })
  }

  fn remove() {
    question = "Remove {item.description.title}?"
    if await dialog.confirm(
      question,
      detail: "It will go from everyone's ranking too.",
      accept: "Remove it",
      is_destructive: true,
    ) {
      await Server.items.remove(item.number, @decision.seen)
      router.replace("/items")
    }
  }

  <div class="row">
    <button on.click={@is_editing = true}>"Edit"</button>
    <uploads.FileButton
      accept="image/*"
      multiple={false}
      on.files={for file in value { attach(file, item.number) }}
    >
      if item.photo_version is none { "Add a photograph" } else { "Replace the photograph" }
    </uploads.FileButton>
    <button class="ghost" on.click={await remove()}>"Remove"</button>
  </div>
  <small class="muted">
    "The family gets a photograph just as you upload it, with any location that's saved in it."
  </small>
  <uploads.UploadList/>
  if @is_editing {
    <EditItemDialog item={item} on.close={@is_editing = false}/>
  }
}
