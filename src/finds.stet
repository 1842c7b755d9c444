// Everything that a shopper has bought, has promised to buy or was released from.
import time
import server/backend { Now, User }
import ../share/sale_heading { SaleHeading }
import ./browsing { ShownItem }
import ./standing_by { MissedPromise }
import ./state { Lot, State }

// `missed` is none unless they may stand by.
pub data Find {
  item: ShownItem,
  is_picked_up: Bool,
  is_asking_out: Bool,
  missed: MissedPromise?,
  is_standing_by: Bool,
}

// `directions` is none until they've bought something there.
pub data SaleFinds { sale: SaleHeading, finds: List<Find> = [], directions: Text? = none }

export query mine(user: User, db: State, now: Now) -> List<SaleFinds> {
  merged(db.lots_wanted_by(user, now).map(lot => single_find(db, user, now, lot)))
}

pub fn single_find(db: State, user: User, now: Moment, lot: Lot) -> SaleFinds {
  find = Find {
    item: browsing.shown_item(lot, user),
    is_picked_up: lot.went_to(user) and lot.item.is_picked_up,
    is_asking_out: lot.went_to(user) and db.has_request(user, lot),
    missed: lot.missed_promise(user),
    is_standing_by: db.is_standing_by(user, lot),
  }

  SaleFinds {
    sale: browsing.heading_for(db, lot, now),
    finds: [find],
    directions: db.directions_for(user, lot),
  }
}

// The sales that are on come first, by moving day, and then those that are over, latest first.
fn merged(take singles: List<SaleFinds>) -> List<SaleFinds> {
  var groups = Map<Text, SaleFinds>()
  for single in take singles {
    SaleFinds { sale, finds, directions } = take single
    edit group = groups.get_or_insert(sale.id, SaleFinds { sale })
    group.finds.append(finds)
    if group.directions is none { group.directions = directions }
  }

  groups.values().sorted_by(group => {
    (group.sale.is_over(), time.days_between(group.sale.today, group.sale.moving_day).abs())
  })
}
