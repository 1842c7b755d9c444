// Offering a promise that missed again, in case the deal that beat it is released.
import calls { Seen }
import time { Date }
import server/backend { Now, User }
import ../share/money { Price }
import ./buying
import ./state { Lot, State }

// A shopper's old figure, and which deal it missed to.
pub data MissedPromise { item_id: Text, figure: Price, deal_number: Int }

export mutation choose(
  user: User,
  edit db: State,
  now: Now,
  seen: Seen<MissedPromise>,
  moving_day: Date,
  is_standing_by: Bool,
) {
  spec id = seen.value.item_id
  claim succeeds
    == ((old db).find_lot(id, now) is some(wanted)
      and wanted.outcome() is :sold(deal)
      and deal.buyer_id != user.id
      and (not wanted.item.is_hidden or wanted.seller_id == user.id)
      and wanted.today <= wanted.moving_day
      and (not is_standing_by or moving_day == wanted.moving_day)
      and (old db).promises_on(id).first_where(it => it.shopper_id == user.id)?.figure
        == seen.value.figure
      and (old db).released_from(id).size == seen.value.deal_number)

  claim if succeeds {
    db.choice_of(user.id, id) == if is_standing_by { some(seen.value.deal_number) } else { none }
  }

  claim every other: Text { db.has_same_lot(old db, other) }

  lot = db.lot(seen.value.item_id, now)
  if lot.figure_of(user) is none { fail calls.not_found("You have no promise on that.") }
  missed = lot.missed_promise(user) else fail calls.invalid(why_not(user, lot))
  seen.check_unchanged(
    missed,
    message: "It has gone to someone else since you saw it. Take another look.",
  )
  if is_standing_by { buying.check_seen_moving_day(moving_day, lot) }
  db.set_standing_by(user, lot, is_standing_by)
}

// Someone who is too late to stop needs to know what they're now committed to.
fn why_not(user: User, lot: Lot) -> Text {
  match lot.outcome_for(user) {
    :for_sale => "It's for sale, and your promise is waiting. You can still withdraw it."
    :taken_down => "It has been taken off the sale."
    :sold(_) if lot.went_to(user) => "It's already yours."
    :sold(_) | :unsold => "This sale is over."
  }
}
