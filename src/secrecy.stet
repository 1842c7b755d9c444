// A proof that shoppers can't see each other's waiting promises. Nothing calls it. It covers the
// query behind an item's page, and access.tests tries every other route.
part of state

// Replaces an item's promises with any others, so long as the user's own stays and none is due.
// Unless the user is the seller, they're sent just the same page as before.
pub fn hides_waiting_promises(
  edit db: State,
  user: User?,
  now: backend.Now,
  id: Text,
  other_line: List<Promise>,
) -> Bool fails nothing {
  claim result

  lot = db.find_lot(id, now) else return true
  other_lot = Lot { ..lot, promises: other_line }
  if user?.id == lot.seller_id or lot.figure_of(user) != other_lot.figure_of(user) { return true }
  if not (lot.is_for_sale() and other_lot.is_for_sale()) { return true }

  before = browsing.item_page(user, db, now, id) catch _ { return false }
  db.promises.put(id, other_line)
  after = browsing.item_page(user, db, now, id) catch _ { return false }
  before == after
}
