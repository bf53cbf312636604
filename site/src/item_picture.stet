import icons { Icon }
import ../../share/catalog { Kind }
import ../../src/items { Item }

// The small copy of an item's photograph, or else a drawing of its kind.
pub view ItemPicture(item: Item) {
  if item.has_small_copy and item.photo_version is some(version) {
    <img class="picture" src="/photos/{item.number}/small?version={version}" alt="" loading="lazy"/>
  } else {
    <div class="picture"><KindIcon kind={item.description.kind}/></div>
  }
}

// An item as a row of a list shows it.
pub view ItemLine(item: Item) {
  <div class="item-line">
    <ItemPicture item={item}/>
    <div>
      <a href="/items/{item.number}">{item.description.title}</a>
      <small class="muted">{item.description.summary()}</small>
    </div>
  </div>
}

view KindIcon(kind: Kind) {
  match kind {
    :letters => <Icon name={icons.mails}/>
    :diary => <Icon name={icons.book_open_text}/>
    :portrait => <Icon name={icons.square_user_round}/>
    :photographs => <Icon name={icons.images}/>
    :document => <Icon name={icons.scroll_text}/>
    :heirloom => <Icon name={icons.gem}/>
  }
}
