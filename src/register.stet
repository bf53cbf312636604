// The register of keepers, which anyone can read.
import fields
import server/backend { User }
import ./access
import ./handover { Whereabouts }
import ./state { State }

// Someone who declined an item, or else didn't answer.
pub data FormerKeeper { name: Text, has_lapsed: Bool }

// `keeper` is none if nobody who ranked the item will have it, and it then stays with the
// historian. `is_in_place` says whether the original has reached the one or the other. Until it
// has, the family is told where it is, in `original`.
pub data Entry {
  key number: Int,
  title: Text,
  summary: Text,
  keeper: Text?,
  is_accepted: Bool,
  is_in_place: Bool,
  original: Whereabouts?,
  since: Moment,
  former_keepers: List<FormerKeeper>,
}

pub Entry is fields.Fields

pub data Register { made_at: Moment, entries: List<Entry> }

// Returns none until the draw has been made, so nothing is public before then.
export query get(user: User?, db: State) -> Register? by anyone {
  made_at = try db.draw()?.made?.at
  family_tree = db.tree()
  viewer: access.Viewer? = if user is some(reader) and access.is_family(db, reader) {
    access.viewer(db, reader)
  } else {
    none
  }

  entries = db.items.all().to_map().map((number, item) => {
    custody = db.custody.get(number)
    is_in_place = db.is_in_place(number)
    arrived_at = if is_in_place { db.arrivals.get(number)?.at } else { none }
    Entry {
      number,
      title: item.description.title,
      summary: item.description.summary(),
      keeper: custody?.keeper.map(person => family_tree.name_of(person)),
      is_accepted: custody?.is_accepted == true,
      is_in_place,
      original: if viewer is some(relative) {
        handover.whereabouts(db, relative, number)
      } else {
        none
      },
      since: arrived_at else custody?.since else made_at,
      former_keepers: (custody?.former_keepers else []).map(person => FormerKeeper {
        name: family_tree.name_of(person),
        has_lapsed: custody?.lapsed.has(person) == true,
      }),
    }
  })

  Register { made_at, entries }
}
