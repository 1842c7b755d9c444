// Hiding an abusive item that can no longer be taken down.
import calls { Seen }
import time { Date }
import server/backend { Now, User }
import ../share/offers { Appearance }
import ./roles { Role }
import ./rows { Item, Status }
import ./state { State }

export mutation hide(user: User, edit db: State, now: Now, seen: Seen<Appearance>) {
  spec id = seen.value.id
  spec found = (old db).find_lot(id, now)
  claim succeeds
    == (user.role >= Role.staff.rank()
      and found is some(wanted)
      and not wanted.item.is_hidden
      and wanted.item.details == seen.value.details
      and wanted.item.photo?.version == seen.value.photo_version
      and wanted.outcome() is :sold(_) | :unsold)

  // Whoever got it keeps it at the same price, and nobody else gets it, whatever the clock does.
  claim if succeeds {
    found is some(was)
      and db.find_lot(id, now) is some(after)
      and after.item.is_hidden
      and after.item.details == was.item.details
      and after.item.is_picked_up == was.item.is_picked_up
      and every day: Date { after.outcome_on(day) == was.outcome() }
  }

  claim every other: Text {
    other == id or db.items.row(other) == (old db).items.row(other)
  }

  lot = db.lot_to_hide(user, seen, now)

  // No promise wins a hidden item, so a win that the job hasn't saved yet is saved here.
  status: Status = if lot.outcome() is :sold(deal) { :bought(deal) } else { lot.item.status }
  db.items.put(lot.id, Item { ..lot.item, status, photo: none, is_hidden: true })
}
