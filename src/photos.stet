// A photograph of each item, which only the family sees.
import calls
import server/backend { After, Request, Staff, Tx }
import server/backend_uploads { SavedFile }
import server/http
import ./access
import ./changes
import ./schedule
import ./state { database, State }

export mutation set(
  _historian: Staff,
  number: Int,
  photo: calls.Upload<8_000_000>,
) -> After<NewPhoto, ()> {
  run in background

  After(NewPhoto { number, photo })
}

pub type NewPhoto { number: Int, photo: calls.Upload<8_000_000> }

pub NewPhoto is backend_uploads.Change {
  fn save(self, _historian: Staff, edit db: State, edit tx: Tx, file: SavedFile) {
    schedule.check_not_closed(db, tx.now)
    if not file.is_picture() {
      fail calls.invalid("Choose a picture, such as a JPEG or a PNG.")
    }

    item = db.item(@number)
    if item.photo?.file.sha256 == file.file.sha256 { return }
    photo_version = item.photo_version + 1
    changes.record(edit db, edit tx, :photograph(@number, item.description.title, photo_version))
    db.items.put(@number, state.Item { ..item, photo: file, photo_version })
  }
}

pub fn send(caller: http.SignedIn<Text>, edit out: http.Stream, request: Request, number: Int) {
  backend_uploads.send(
    request,
    caller,
    database.state(),
    database.upload_folder(),
    edit out,
    (db, user) => {
      access.item(db, access.viewer(db, user), number).photo else fail calls.not_found()
    },
  )
}
