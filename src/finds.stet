// Everything that a shopper has bought or promised to buy.
import time
import server/backend { Now, User }
import ./browsing { SaleHeading, ShownItem }
import ./state { State }

pub data Find { item: ShownItem, is_picked_up: Bool }

// `directions` is none until they've bought something there.
pub data SaleFinds { sale: SaleHeading, finds: List<Find> = [], directions: Text? = none }

// The sales that are on come first, by moving day, and then those that are over, latest first.
export query mine(user: User, db: State, now: Now) -> List<SaleFinds> {
  var groups = Map<Text, SaleFinds>()
  for lot in db.lots_wanted_by(user, now) {
    edit group =
      groups.get_or_insert(lot.item.sale_id, SaleFinds { sale: browsing.heading_for(db, lot, now) })
    group.finds.push(Find {
      item: browsing.shown_item(lot, user),
      is_picked_up: lot.went_to(user) and lot.item.is_picked_up,
    })

    if group.directions is none { group.directions = db.directions_for(user, lot) }
  }

  groups.values().sorted_by(group => {
    days_left = time.days_between(group.sale.today, group.sale.moving_day)
    (days_left < 0, days_left.abs())
  })
}
