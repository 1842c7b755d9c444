// Making and withdrawing a promise. No answer or refusal here depends on anyone else's waiting
// ones.
import calls { Seen }
import server/backend { Now, User }
import ../share/money { Price }
import ./browsing { Offer }
import ./buying
import ./state { State }

pub data OwnPromise { item_id: Text, figure: Price }

export mutation make(user: User, edit db: State, now: Now, seen: Seen<Offer>, figure: Price) {
  lot = buying.accepted_lot(db, user, now, seen)
  if lot.figure_of(user) is not none {
    fail calls.invalid("You already have a promise on this. Withdraw it to make another.")
  }

  if figure >= lot.price_today() {
    fail calls.invalid("It's already down to that, so you can buy it now.", field: "figure")
  }

  due_day = lot.item.schedule.day_reaching(figure, lot.moving_day)
    else fail calls.invalid("It won't get that low before the truck comes.", field: "figure")
  db.add_promise(user, lot, figure)
  db.add_reminder(lot, due_day)
}

export mutation withdraw(user: User, edit db: State, now: Now, seen: Seen<OwnPromise>) {
  lot = db.lot(seen.value.item_id, now)
  figure = lot.figure_of(user) else fail calls.invalid("You have no promise on that.")
  if lot.went_to(user) {
    fail calls.invalid("Your promise has come due, so it can't be withdrawn.")
  }

  lot.check_for_sale(user)
  seen.check_unchanged(OwnPromise { item_id: lot.id, figure })
  db.remove_promise(user, lot)
}
