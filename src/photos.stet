// An item's photo, which anyone may see.
import calls
import error
import server/backend { After, Now, Request, Tx, User }
import server/backend_uploads { SavedFile }
import server/http
import ./rows { Item, Photo }
import ./state { database, State }

data NewPhoto { item_id: Text, photo: calls.Upload<2_000_000> }

NewPhoto is backend_uploads.Change {
  fn save(self, user: User, edit db: State, edit tx: Tx, file: SavedFile) {
    lot = db.lot_to_edit(
      user,
      @item_id,
      tx.now,
      if_promised: "its photo can't be added or replaced",
    )
    if not file.is_picture() { fail calls.invalid("That file isn't a picture.") }
    db.items.put(lot.id, Item { ..lot.item, photo: Photo { version: tx.new_id(), file } })
  }
}

export mutation set(
  _user: User,
  item_id: Text,
  photo: calls.Upload<2_000_000>,
) -> After<NewPhoto, ()> {
  run in background

  After(NewPhoto { item_id, photo })
}

// This works even under a promise or after a sale, since the photo may show more of their home than
// they meant it to.
export mutation remove(user: User, edit db: State, now: Now, item_id: Text) {
  lot = db.own_lot(user, item_id, now)
  db.items.put(lot.id, Item { ..lot.item, photo: none })
}

pub fn send(_: http.Anyone, edit out: http.Stream, request: Request, id: Str, version: Str) {
  file = database.read(request, db => db.photo(id, version)) else fail error.not_found()
  backend_uploads.send_unchecked(request, database.upload_folder(), file, edit out)
}
