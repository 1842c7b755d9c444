// The server's tables, and the rules that every change to them follows. access.stet says
// who may see and do what.
part access
part audiences
part lots
part rules
part secrecy
part secrets
part specs
part writes

import calls { Edit, Seen }
import time { Date }
import server/attachments
import server/backend { Now, User }
import server/backend_uploads { SavedFile }
import server/members { Members }
import server/saved_state { Tx }
import server/store
import ../share/closing
import ../share/collecting { CollectDays }
import ../share/money { Price }
import ../share/offers { Appearance, Offer }
import ./browsing
import ./buying
import ./deals { Deal, Promise }
import ./evening_mail { Notice }
import ./finds
import ./hiding
import ./indexes {
  EveningIndexes, ItemIndexes, PromiseIndexes, ReleaseIndexes, ReminderIndexes, SaleIndexes,
}
import ./listing { Listing }
import ./photos
import ./pickups
import ./promises { OwnPromise }
import ./releasing { BuyersDeals }
import ./roles { Role }
import ./rows { Directions, Item, Sale, Status, UserName }
import ./standing_by { MissedPromise }

pub type State {
  pub names: store.Table<Text, UserName> = store.Table(),  // by user id
  pub sales: store.Table<Text, Sale, store.InMemory, SaleIndexes> = store.Table(),
  pub items: store.Table<Text, Item, store.InMemory, ItemIndexes> = store.Table(),

  // What follows is private, so other modules can only read it through access.stet, and the mail
  // through audiences.stet.
  directions: store.Table<Text, Directions> = store.Table(),  // by sale id

  // Each item's line of promises, in the order they were made. They have no ids, since a gap in
  // the ids that people do see would give one away.
  promises: store.Table<Text, List<Promise>, store.InMemory, PromiseIndexes> = store.Table(),

  // When each promise last started waiting, by the item's id and the shopper's. There's no row for
  // one that has waited since before these were saved.
  waiting_since: store.Table<(Text, Text), Moment> = store.Table(),

  // The buyers who have been released from each item, in order.
  releases: store.Table<Text, List<Text>, store.InMemory, ReleaseIndexes> = store.Table(),

  // Whether a buyer is asking out, by the item's id and theirs. There's a row once they've asked.
  requests: store.Table<(Text, Text), Bool> = store.Table(),

  // Who has chosen to stand by, by their id and the item's. The row is the number of the deal that
  // they chose it for, so it means nothing once that deal is released.
  standbys: store.Table<(Text, Text), Int> = store.Table(),

  // When to see whether an item has gone, so as to mail its buyer. The key is its id and the day.
  reminders: store.Table<(Text, Date), Moment, store.InMemory, ReminderIndexes> = store.Table(),

  // When each sale that's still on next gives notice of tomorrow's promises, by its id.
  evenings: store.Table<Text, Moment, store.InMemory, EveningIndexes> = store.Table(),
}

pub State is store.Tables

pub const database = saved_state.Database<State>.new()

// Anyone can join, and no sale or item is ever removed, so these bound the memory that one account
// can take. They're enough for ten full sales.
pub const max_sales_per_seller = 50
pub const max_items_per_seller = 3_000

// Users sign in with an email address that they've shown is theirs. Their session is in a cookie.
pub const store_options: saved_state.Options = saved_state.Options {
  members: members.Options {
    token_transport: :cookie,
    names: :confirmed_emails,
    // So that an admin who leaves can be removed by another. Any admin can then demote or disable
    // the rest.
    top_role: Role.admin.rank(),
  },
  // Anyone can join, so nobody may fill the disk with photos.
  files: attachments.Options { max_bytes_per_owner: 300_000_000, max_files_per_owner: 1_000 },
}

pub State is saved_state.Stored {
  keeps_members = true
  keeps_jobs = true
  keeps_files = true
  staff_role = Role.staff.rank()  // The lowest rank for an export that takes `Staff`.

  // This runs after every change, whichever mutation or job made it. If a rule is broken, nothing
  // is saved. A `proved require` shows that no mutation or job ever breaks it.
  fn rules(before: State, after: State, edit tx: Tx) {
    // A new table won't compile until it's listed here, as a reminder to give it rules.
    State {
      names: _,
      sales: _,
      items: _,
      directions: _,
      promises: _,
      waiting_since: _,
      releases: _,
      requests: _,
      standbys: _,
      reminders: _,
      evenings: _,
    } = after

    only_own_name = after.names.all_changes(before.names, (id, _, _) => id == tx.user_id)
    tx.guard_rule(
      "only staff can set someone else's name",
      only_own_name or tx.role >= Role.staff.rank(),
    )

    kept_sale_owner = tx.keeps_rule(
      "only its seller changes a sale, and nobody removes one",
      only_seller_changes_sale(before, after, tx.user_id),
    )
    proved require kept_sale_owner

    kept_settings = tx.keeps_rule(
      "a sale's time zone, currency and days to collect never change",
      fixed_settings_stay(before, after),
    )
    proved require kept_settings

    kept_past = tx.keeps_rule(
      "moving day isn't moved into the past, or out of it",
      moving_day_stays_ahead(before, after, tx.now),
    )
    proved require kept_past

    kept_item_owner = tx.keeps_rule(
      "only its seller lists or changes an item",
      only_seller_changes_item(before, after, tx.user_id, tx.role),
    )
    proved require kept_item_owner

    kept_purchases = tx.keeps_rule(
      "a shopper buys what's still for sale, in their own name, at today's price",
      purchases_are_fair(before, after, tx.user_id, tx.now),
    )
    proved require kept_purchases

    kept_outcomes = tx.keeps_rule(
      "a buyer keeps an item at their price until they're released",
      outcomes_are_final(before, after, tx.now),
    )
    proved require kept_outcomes

    kept_terms = tx.keeps_rule(
      "wording and prices don't change once someone has promised or bought",
      terms_stay_once_accepted(before, after, tx.now),
    )
    proved require kept_terms

    kept_photos = tx.keeps_rule(
      "a photo isn't added or replaced once someone has promised or bought",
      photos_stay_once_accepted(before, after, tx.now),
    )
    proved require kept_photos

    kept_no_photo =
      tx.keeps_rule("an item that's taken down keeps no photo", photos_go_with_items(before, after))
    proved require kept_no_photo

    kept_hiding = tx.keeps_rule(
      "only staff hide an item, once it's no longer for sale, and for good",
      only_staff_hide(before, after, tx.role, tx.now),
    )
    proved require kept_hiding

    kept_due_promises = tx.keeps_rule(
      "promises aren't made or withdrawn once an item has gone",
      promises_close_with_item(before, after, tx.now),
    )
    proved require kept_due_promises

    kept_line = tx.keeps_rule(
      "nobody jumps the line, or touches another's promise",
      nobody_jumps_the_line(before, after, tx.user_id, tx.members),
    )
    proved require kept_line

    kept_figures = tx.keeps_rule(
      "a shopper promises a figure that's still to be reached",
      new_promises_wait(before, after, tx.now),
    )
    proved require kept_figures

    kept_requests = tx.keeps_rule(
      "only its buyer asks out of a deal, or takes that back",
      only_buyer_asks_out(before, after, tx.user_id, tx.now),
    )
    proved require kept_requests

    kept_standbys = tx.keeps_rule(
      "a shopper stands by only for themselves, and for the deal that they missed",
      only_shopper_stands_by(before, after, tx.user_id, tx.members, tx.now),
    )
    proved require kept_standbys

    kept_grounds = tx.keeps_rule(
      "only its seller releases a deal, for good, and only one that has fallen through",
      releases_have_grounds(before, after, tx.user_id, tx.members, tx.now),
    )
    proved require kept_grounds

    kept_returns = tx.keeps_rule(
      "a released item goes back as it was, and only those who stood by are committed to it",
      released_items_go_back(before, after, tx.now),
    )
    proved require kept_returns

    kept_sale_limit =
      tx.keeps_rule("nobody starts too many sales", sales_are_limited(before, after))
    proved require kept_sale_limit

    tx.guard_rule("nobody lists too many items", items_are_limited(before, after))
  }
}
