// An earlier version's queued mail and open pages still work. The names and the JSON that they use
// are written out here, so that a change to the server's own can't change them too.
import json
import server/jobs
import server/saved_state { Tx }
import server/scenarios { checkpoint, kill, start }
import ./browsing
import ./main { play, play_across_upgrade }
import ./state { State }
import ./helpers/accounts { joined }
import ./helpers/calendar { monday, run_until, thursday }
import ./helpers/cast { Cast, sofa_for_sale }
import ./helpers/mailbox { hold_mail, let_mail_out, openings_to, subjects_to }
import ./helpers/selling { list_item, move_truck, release_of }
import ./helpers/shopping { promise_on, purchase_of, request_on }

data OldDeals {}
data OldPlans {}
data OldReleases {}
data OldEvenings {}

OldDeals is jobs.Queue { name = "deal_letters" }
OldPlans is jobs.Queue { name = "plan_notices" }
OldReleases is jobs.Queue { name = "release_notices" }
OldEvenings is jobs.Queue { name = "evening_notices" }

const old_deal = `{"item_id":?,"reader_id":?,"deal_number":0}`
const old_plan = `{"sale_id":?,"reader_id":?,"new_day":"2027-03-04","promises":[],"has_new_address":false,"standing_by_ids":[],"is_only_standing_by":false}`
const old_request = `{"sale_id":?,"reader_id":?,"news":{"asked_out":[?,?]},"item_id":?}`
const old_release = `{"sale_id":?,"reader_id":?,"news":{"released":["Lamp"]}}`
const old_return = `{"sale_id":?,"reader_id":?,"news":{"back":["2027-03-01",[{"item_id":?,"title":"Lamp","price":100.00,"figure":55.00,"is_waiting":false}]]}}`
const old_notice = `{"sale_id":?,"reader_id":?,"evening":"2027-03-01T18:00:00.000Z","day":"2027-03-02","item_ids":[?]}`

// Replaces the mail that the scene below has queued with what that version would have.
fn queue_old_mail(edit db: State, edit tx: Tx) {
  [ann, bo, cy, di] =
    ["ann", "bo", "cy", "di"].map(name => account_id(tx, name)) else panic("that's four")
  ([sale], [sofa, lamp, desk]) =
    (db.sales.all().keys(), db.items.all().keys()) else panic("that's what the scene lists")

  requeue(OldDeals {}, edit tx, [
    json.fill(old_deal, sofa, bo),
    json.fill(old_deal, sofa, ann),
    json.fill(old_deal, lamp, bo),
    json.fill(old_deal, lamp, ann),
  ])

  requeue(OldReleases {}, edit tx, [
    json.fill(old_request, sale, ann, bo, "Sofa", sofa),
    json.fill(old_request, sale, ann, bo, "Lamp", lamp),
    json.fill(old_release, sale, bo),
    json.fill(old_return, sale, cy, lamp),
  ])

  requeue(OldPlans {}, edit tx, [json.fill(old_plan, sale, bo), json.fill(old_plan, sale, di)])
  requeue(OldEvenings {}, edit tx, [json.fill(old_notice, sale, di, desk)])
}

fn requeue<Q: jobs.Queue of Text>(queue: Q, edit tx: Tx, bodies: [Text]) {
  (ann, bo) = (account_id(tx, "ann"), account_id(tx, "bo"))
  if queue.count_for(tx, ann) == 0 { panic("the server no longer has a queue of that name") }
  for owner in [ann, bo] { queue.remove_for(edit tx, owner) }
  for body in bodies { queue.add(edit tx, ann, body) }
}

fn account_id(tx: Tx, name: Str) -> Text {
  tx.members.by_name("{name}@example.com")?.id else panic("they have joined")
}

test "held-up mail of every kind outlasts a restart, and an upgrade" with scenarios {
  saved_by = each("old", "new")
  play_across_upgrade(queue_old_mail, () => {
    Cast { ann, bo, cy, sale, sofa } = sofa_for_sale()
    (lamp, desk) = (list_item(ann, sale, "Lamp"), list_item(ann, sale, "Desk"))
    cy.send(promise_on(lamp, 55))
    joined("di").send(promise_on(desk, 85))
    hold_mail()
    since = checkpoint()
    for id in [sofa, lamp] { bo.send(purchase_of(id)) }
    for id in [sofa, lamp] { bo.send(request_on(id)) }
    ann.send(release_of(sale, "bo", [lamp]))
    move_truck(ann, sale, thursday)
    run_until(monday, 19h)
    kill()
    start(["SAVED_BY={saved_by}"])
    let_mail_out()

    expect subjects_to("ann", since).sorted() == ["A buyer has asked out", "You've sold something"]
    expect openings_to("ann", since).sorted()
      == ["bo gets Sofa for 100.00 USD.", "bo has asked to be released from Sofa."]
    expect subjects_to("bo", since).sorted()
      == ["A change of plans", "It's yours", "You've been released"]
    expect openings_to("bo", since).has("You get Sofa for 100.00 USD.")
    expect subjects_to("cy", since) == ["Back on sale"]
    expect subjects_to("di", since).sorted() == ["A change of plans", "Coming due tomorrow"]
    expect since.outgoing_calls("MAIL").size == 8
  })
}

test "an item's outcome is sent under the name that an open page knows" with scenarios {
  play(() => {
    Cast { bo, sofa, .. } = sofa_for_sale()
    expect bo.post_call(Server.browsing.item_page(sofa)).contains(`"standing":"for_sale"`)
  })
}
