// How other modules change the private tables. The rules judge these changes like any other.
part of state

pub fn State.add_sale(edit self, id: Str, take sale: Sale, take directions: Directions) {
  @sales.insert(id, sale)
  @directions.insert(id, directions)
}

pub fn State.put_sale(edit self, id: Str, take sale: Sale, take directions: Directions) {
  @sales.put(id, sale)
  @directions.put(id, directions)
}

pub fn State.add_promise(edit self, user: User, lot: Lot, figure: Price) {
  @promises.put(lot.id, lot.promises + [Promise { shopper_id: user.id, figure }])
}

pub fn State.remove_promise(edit self, user: User, lot: Lot) {
  @promises.put(lot.id, lot.promises.filter(promise => promise.shopper_id != user.id))
}

pub fn State.add_reminder(edit self, lot: Lot, day: Date) {
  @reminders.put((lot.id, day), @sale(lot.item.sale_id).start_of(day))
}

pub fn State.remove_reminder(edit self, item_id: Str, day: Date) {
  @reminders.remove((item_id, day))
}

pub fn State.reminder_times(self) -> store.Times<(Text, Date)> { @reminders.times(it => it.due) }
