// Who may see and do what. Queries and mutations get their rows from these functions, and don't
// test the caller themselves.
part of state

// Anyone may look at a sale. This walk starts a day early, since it's still yesterday in some
// zones.
pub fn State.recent_sales(
  self,
  now: Moment,
) -> store.Iter<Text, Sale, store.InMemory, store.ByIndex<Date>> {
  from self

  @sales.all_by(it => it.moving_day).from(time.date(now - 24h))
}
