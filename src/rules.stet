// What each of the rules in state.stet means. state.tests breaks each one on purpose.
part of state

// ## Sales

fn only_seller_changes_sale(before: State, after: State, user_id: Str) -> Bool {
  after.sales.all_changes(before.sales, (_, old_sale, new_sale) => {
    new_sale?.seller_id == user_id and (old_sale is none or old_sale?.seller_id == user_id)
  })
    and after.directions.all_changes(before.directions, (sale_id, _, _) => {
      after.sales.get(sale_id)?.seller_id == user_id
    })
}

fn zone_and_currency_stay(before: State, after: State) -> Bool {
  after.sales.all_changes(before.sales, (_, old_sale, new_sale) => {
    (some(was), some(sale)) = (old_sale, new_sale) else return true
    sale.zone_name == was.zone_name and sale.currency == was.currency
  })
}

// Otherwise, changing the day could undo a promise that has won, or revive one that has lapsed.
fn moving_day_stays_ahead(before: State, after: State, now: Moment) -> Bool {
  after.sales.all_changes(before.sales, (_, old_sale, new_sale) => {
    (some(was), some(sale)) = (old_sale, new_sale) else return true
    today = was.today(now)
    sale.moving_day == was.moving_day or (today <= was.moving_day and today <= sale.moving_day)
  })
}
