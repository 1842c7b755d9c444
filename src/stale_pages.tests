// Pages that are left open, with a question showing, while what they show is changed.
//
// A page takes a moment to hear of a change, and a scene's clock hardly moves unless it waits. So
// with `is_behind` a test answers at once, and otherwise it waits for the page to catch up. Either
// way, it first checks what the page shows.
import test_tabs { BrowserTab, css }
import server/scenarios { TestClient, wait }
import ./browsing
import ./finds
import ./main { play }
import ./photos
import ./helpers/accounts { invited }
import ./helpers/cast { Cast, sofa_for_sale }
import ./helpers/selling {
  add_photo, edit_of, list_item, move_truck, new_look, release_of, renaming_of,
}
import ./helpers/shopping {
  look_at, new_moving_day, promise_on, purchase_of, request_on, standing_by_on,
}

// ## Moving day

table Decision | commits: Bool | last_click: Str {
  buy          | true          | "Buy it"
  promise      | true          | "Promise"
  stand_by     | true          | "Stand by"
  withdraw     | false         | "Withdraw it"
  stop         | false         | "Stop standing by for stop"
  take_down    | false         | "Take it down"
}

// Lists an item that's named after the decision, and takes a page to just before its last click.
fn prepare(cast: Cast, decision: Decision) -> (Text, BrowserTab) {
  Cast { ann, bo, cy, sale, .. } = cast
  id = list_item(ann, sale, decision.name)
  if decision is :stand_by | :withdraw | :stop { bo.send(promise_on(id, 85)) }
  if decision is :stand_by | :stop { cy.send(purchase_of(id)) }
  if decision is :stop { bo.send(standing_by_on(id, 85)) }

  tab = match decision {
    :stand_by | :stop => bo.open_tab("/finds")
    :take_down => ann.open_tab("/items/{id}")
    else => bo.open_tab("/items/{id}")
  }

  match decision {
    :buy => tab.click("Buy it now for $100")
    :promise => {
      tab.click("$85 tomorrow")
      tab.click("Make a promise")
    }
    :stand_by => tab.click("Stand by at $85 for stand_by")
    :withdraw => tab.click("Withdraw my promise on withdraw")
    :stop => expect tab.is_visible(decision.last_click)
    :take_down => tab.click("Take down")
  }

  (id, tab)
}

fn is_done(bo: TestClient, decision: Decision, id: Str) -> Bool {
  finds = bo.send(Server.finds.mine()).flat_map(it => it.finds)
  is_standing_by = finds.any(it => it.item.offer.id == id and it.is_standing_by)
  match decision {
    :buy => look_at(bo, id).outcome is :yours(_)
    :promise => look_at(bo, id).my_figure is not none
    :stand_by => is_standing_by
    :withdraw => look_at(bo, id).my_figure is none
    :stop => not is_standing_by
    :take_down => bo.post_call(Server.browsing.item_page(id)).status() == 404
  }
}

// Every page shows Friday when its question is asked.
test "a new moving day refuses each commitment, and nothing else, unless it has been undone"
    with scenarios, test_tabs {
  set_time_limit(5m)
  moves: List<Int> = each([1], [3], [7], [1, 5], [7, 5])
  is_behind = each(false, true)
  play(() => {
    cast = sofa_for_sale()
    for decision in Decision.all {
      (id, tab) = prepare(cast, decision)
      for day in moves {
        move_truck(cast.ann, cast.sale, day)
        if not is_behind { wait(5s) }
      }

      has_moved = moves.last() != 5
      expect tab.has_text(css("main"), "comes on Friday") == (is_behind or not has_moved)
      tab.click(decision.last_click)
      is_refused = decision.commits and has_moved
      expect is_done(cast.bo, decision, id) != is_refused
      expect tab.has_text(css("body"), new_moving_day) == is_refused
      tab.close()
      move_truck(cast.ann, cast.sale, 5)
    }
  })
}

// ## Hiding

// All that a seller can do to an item once it's back on sale.
table Change    | shows: Bool {
  title         | true
  description   | true
  category      | true
  new_photo     | true
  photo_removed | true
  price         | false
  nothing       | false
}

fn make_change(ann: TestClient, id: Str, change: Change) {
  match change {
    :title => _ = ann.send(renaming_of(ann, id, "Green couch"))
    :description => _ = ann.send(edit_of(ann, id, it => { it.details.description = "Like new." }))
    :category => _ = ann.send(edit_of(ann, id, it => { it.details.category = :garden }))
    :price => _ = ann.send(edit_of(ann, id, it => { it.start = 90 }))
    :new_photo => add_photo(ann, id)
    :photo_removed => ann.send(Server.photos.remove(id))
    :nothing => return
  }
}

test "staff hide a resold item just when its wording and photo are as they saw them"
    with scenarios, test_tabs {
  set_time_limit(5m)
  is_behind = each(false, true)

  // A page that has heard of the change refuses by itself.
  refusal = if is_behind { new_look } else { "has changed since you opened it. Please check it" }
  play(() => {
    Cast { ann, bo, cy, sale, .. } = sofa_for_sale()
    (clerk, _) = invited("clerk", :staff)
    for change in Change.all {
      id = list_item(ann, sale, "Couch")
      add_photo(ann, id)
      for call in [purchase_of(id), request_on(id)] { bo.send(call) }
      tab = clerk.open_tab("/items/{id}")
      tab.click("Hide")

      ann.send(release_of(sale, "bo", [id]))
      make_change(ann, id, change)
      if not is_behind { wait(5s) }
      expect tab.is_visible("Sold") == is_behind
      cy.send(purchase_of(id))
      if not is_behind { wait(5s) }

      tab.click("Hide it")
      expect look_at(cy, id).is_hidden != change.shows
      expect tab.has_text(css("body"), refusal) == change.shows
      if change.shows {
        tab.click("Hide")
        tab.click("Hide it")
        expect look_at(cy, id).is_hidden
      }

      tab.close()
    }
  })
}
