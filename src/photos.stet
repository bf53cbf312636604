// A photograph of each item, and a small copy of it for lists. Only the family sees either.
import calls
import server/backend { After, Request, Staff, Tx }
import server/backend_uploads { SavedFile }
import server/http
import ../share/catalog { max_small_copy_bytes }
import ./access
import ./changes
import ./schedule
import ./state { database, Item, State }

// The historian's browser makes the small copy, if it can read the photograph.
export mutation set(
  _historian: Staff,
  number: Int,
  photo: calls.Upload<8_000_000>,
  small_copy: calls.Upload<max_small_copy_bytes>? = none,
) -> After<NewPhoto, ()> {
  run in background

  After(NewPhoto { number, photo, small_copy })
}

pub type NewPhoto {
  number: Int,
  photo: calls.Upload<8_000_000>,
  small_copy: calls.Upload<max_small_copy_bytes>?,
}

pub NewPhoto is backend_uploads.Change {
  fn save(self, _historian: Staff, edit db: State, edit tx: Tx, files: [SavedFile]) {
    schedule.check_not_closed(db, tx.now)
    if not files.all(file => file.is_picture()) {
      fail calls.invalid("Choose a picture, such as a JPEG or a PNG.")
    }

    (item, photo, small_copy) = (db.item(@number), files[0], files.get(1))
    if item.photo?.file.sha256 == photo.file.sha256 { return }
    photo_version = item.photo_version + 1
    changes.record(edit db, edit tx, :photograph(@number, item.description.title, photo_version))
    db.items.put(@number, Item { ..item, photo, photo_version, small_copy })
  }
}

pub fn send(caller: http.SignedIn<Text>, edit out: http.Stream, request: Request, number: Int) {
  send_picture(caller, edit out, request, number, item => item.photo)
}

pub fn send_small_copy(
  caller: http.SignedIn<Text>,
  edit out: http.Stream,
  request: Request,
  number: Int,
) {
  send_picture(caller, edit out, request, number, item => item.small_copy)
}

fn send_picture(
  caller: http.SignedIn<Text>,
  edit out: http.Stream,
  request: Request,
  number: Int,
  pick: pure fn(Item) -> SavedFile?,
) {
  backend_uploads.send(
    request,
    caller,
    database.state(),
    database.upload_folder(),
    edit out,
    (db, user) => {
      pick(access.item(db, access.viewer(db, user), number)) else fail calls.not_found()
    },
  )
}
