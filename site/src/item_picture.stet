import icons { Icon }
import ../../share/catalog { Kind }
import ../../src/items { Item }

// An item's photograph, or else a drawing of its kind.
pub view ItemPicture(item: Item) {
  if item.photo_version is some(version) {
    <img class="picture" src="/photos/{item.number}?version={version}" alt="" loading="lazy"/>
  } else {
    <div class="picture"><KindIcon kind={item.description.kind}/></div>
  }
}

view KindIcon(kind: Kind) {
  match kind {
    :letters => <Icon name={icons.mails}/>
    :diary => <Icon name={icons.book_open_text}/>
    :portrait => <Icon name={icons.square_user_round}/>
    :photographs => <Icon name={icons.images}/>
    :document => <Icon name={icons.scroll_text}/>
    :heirloom => <Icon name={icons.gem}/>
  }
}
