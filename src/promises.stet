// Making and withdrawing a promise. No answer or refusal here depends on anyone else's waiting
// ones.
import calls { Seen }
import time { Date }
import server/backend { Now, User }
import ../share/money { Price }
import ../share/offers { Offer }
import ./buying
import ./deals { Promise }
import ./state { State }

pub data OwnPromise { item_id: Text, figure: Price }

export mutation make(
  user: User,
  edit db: State,
  now: Now,
  seen: Seen<Offer>,
  moving_day: Date,
  figure: Price,
) {
  spec id = seen.value.id
  spec line = (old db).promises_on(id)
  claim succeeds
    == ((old db).find_lot(id, now) is some(wanted)
      and buying.may_accept(user, seen.value, moving_day, wanted)
      and wanted.item.schedule.price_on(wanted.moving_day) <= figure
      and figure < seen.value.price
      and every promise in line { promise.shopper_id != user.id })

  // It joins the back of the line with the figure that was asked for, and is still waiting.
  claim if succeeds {
    db.promises_on(id) == line + [Promise { shopper_id: user.id, figure }]
  }

  // Its wait starts now, and no other does, so it costs nobody else their notice.
  claim if succeeds {
    every item_id: Text {
      every shopper_id: Text {
        db.start_of_wait(item_id, shopper_id)
          == if item_id == id and shopper_id == user.id {
            some(now)
          } else {
            (old db).start_of_wait(item_id, shopper_id)
          }
      }
    }
  }

  claim if succeeds { db.find_lot(id, now) is some(after) and after.is_for_sale() }
  claim changes_only_line(old db, db, id)

  lot = buying.accepted_lot(db, user, now, seen, moving_day)
  if lot.figure_of(user) is not none {
    fail calls.invalid("You already have a promise on this. Withdraw it to make another.")
  }

  if figure >= lot.price_today() {
    fail calls.invalid("It's already down to that, so you can buy it now.", field: "figure")
  }

  due_day = lot.item.schedule.day_reaching(figure, lot.moving_day)
    else fail calls.invalid("It won't get that low before the truck comes.", field: "figure")
  db.add_promise(user, lot, figure, now)
  db.add_reminder(lot, due_day)
}

export mutation withdraw(user: User, edit db: State, now: Now, seen: Seen<OwnPromise>) {
  spec id = seen.value.item_id
  spec line = (old db).promises_on(id)
  claim succeeds
    == ((old db).find_lot(id, now) is some(wanted)
      and wanted.is_for_sale()
      and line.first_where(promise => promise.shopper_id == user.id)?.figure == seen.value.figure)

  claim if succeeds {
    db.promises_on(id) == line.filter(promise => promise.shopper_id != user.id)
  }

  claim changes_only_line(old db, db, id)

  lot = db.lot(seen.value.item_id, now)
  figure = lot.figure_of(user) else fail calls.invalid("You have no promise on that.")
  if lot.went_to(user) {
    fail calls.invalid("Your promise has come due, so it can't be withdrawn.")
  }

  lot.check_for_sale(user)
  seen.check_unchanged(OwnPromise { item_id: lot.id, figure })
  db.remove_promise(user, lot)
}

// No item changes, and nor do the promises on any other.
spec fn changes_only_line(before: State, after: State, id: Str) -> Bool {
  every other: Text {
    after.items.row(other) == before.items.row(other)
      and (other == id or after.promises_on(other) == before.promises_on(other))
  }
}
