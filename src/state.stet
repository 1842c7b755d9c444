// The server's tables, and the rules that every change to them follows. access.stet says
// who may see and do what.
part access
part rules

import calls
import time { Date }
import server/backend { User }
import server/members
import server/saved_state { Tx }
import server/store
import ./roles { Role }
import ./rows { Directions, Sale, UserName }

pub data SaleIndexes { seller: store.Index<Text>, moving_day: store.Index<Date> }

pub SaleIndexes is store.Indexes<Text, Sale> {
  fn add_keys(edit self, _id: Text, sale: Sale) {
    @seller.add(sale.seller_id)
    @moving_day.add(sale.moving_day)
  }
}

pub type State {
  pub names: store.Table<Text, UserName> = store.Table(),  // by user id
  pub sales: store.Table<Text, Sale, store.InMemory, SaleIndexes> = store.Table(),

  // What follows is private, so other modules can only read it through access.stet.
  directions: store.Table<Text, Directions> = store.Table(),  // by sale id
}

pub State is store.Tables

pub fn State.add_sale(edit self, id: Str, take sale: Sale, take directions: Directions) {
  @sales.insert(id, sale)
  @directions.insert(id, directions)
}

pub fn State.put_sale(edit self, id: Str, take sale: Sale, take directions: Directions) {
  @sales.put(id, sale)
  @directions.put(id, directions)
}

pub const database = saved_state.Database<State>.new()

// Users sign in with an email address that they've shown is theirs. Their session is in a cookie.
pub const store_options: saved_state.Options = saved_state.Options {
  members: members.Options {
    token_transport: :cookie,
    names: :confirmed_emails,
    // So that an admin who leaves can be removed by another. Any admin can then demote or disable
    // the rest.
    top_role: Role.admin.rank(),
  },
}

pub State is saved_state.Stored {
  keeps_members = true
  keeps_jobs = true
  staff_role = Role.staff.rank()  // The lowest rank for an export that takes `Staff`.

  // This runs after every change, whichever mutation or job made it. If a rule is broken, nothing
  // is saved. A `proved require` shows that no mutation or job ever breaks it.
  fn rules(before: State, after: State, edit tx: Tx) {
    // A new table won't compile until it's listed here, as a reminder to give it rules.
    State { names: _, sales: _, directions: _ } = after

    only_own_name = after.names.all_changes(before.names, (id, _, _) => id == tx.user_id)
    tx.guard_rule(
      "only staff can set someone else's name",
      only_own_name or tx.role >= Role.staff.rank(),
    )

    kept_sale_owner = tx.keeps_rule(
      "only its seller changes a sale, and nobody removes one",
      only_seller_changes_sale(before, after, tx.user_id),
    )
    proved require kept_sale_owner

    kept_units = tx.keeps_rule(
      "a sale's time zone and currency never change",
      zone_and_currency_stay(before, after),
    )
    proved require kept_units

    kept_past = tx.keeps_rule(
      "moving day isn't moved into the past, or out of it",
      moving_day_stays_ahead(before, after, tx.now),
    )
    proved require kept_past
  }
}
