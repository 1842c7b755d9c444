// Who may see and do what. Queries and mutations get their rows from these functions, and don't
// test the caller themselves.
part of state

// ## Sales

// Anyone may look at a sale. This walk starts a day early, since it's still yesterday in some
// zones.
pub fn State.recent_sales(
  self,
  now: Moment,
) -> store.Iter<Text, Sale, store.InMemory, store.ByIndex<Date>> {
  from self

  @sales.all_by(it => it.moving_day).from(time.date(now - 24h))
}

pub fn State.sale(self, id: Str) -> Sale {
  @sales.get(id) else fail calls.not_found("There's no such sale.")
}

pub fn State.own_sales(self, user: User) -> List<(Text, Sale)> {
  @sales.all_with_key(it => it.seller, user.id).to_list()
}

pub fn State.own_sale(self, user: User, id: Str) -> Sale {
  if @sales.get(id) is some(sale) and sale.seller_id == user.id { return sale }
  fail calls.not_found("You have no such sale.")
}

pub fn State.own_directions(self, user: User, sale_id: Str) -> Directions {
  claim if succeeds { @sales.row(sale_id)?.seller_id == user.id }

  _ = @own_sale(user, sale_id)
  @directions.get(sale_id) else panic("a sale is saved with its directions")
}
