import calls { Edit }
import server/access_test { Customer }
import server/scenarios { TestClient, anonymous }
import server/two_worlds
import ./account { joined, signed_in }
import ./buying { Cast, purchase_of, sofa_for_sale }
import ./listing { list_item, take_down_of }
import ./main { pass_days, play }
import ./people { invited }
import ./photos { add_photo }
import ./promises { promise_on, withdrawal_of }
import ./sales { SaleDetails, start_sale }

// This fails if a user can see or change what's another's, or use what's only for staff. It finds
// each export by itself. Those that are meant for everyone are listed here.
test "each route keeps users apart" with scenarios {
  set_time_limit(5m)
  access_test.run(play, set_up_users, [
    :shared("/_calls/account/join"),
    :shared("/_calls/reset/*"),
    :shared("/_calls/browsing/*"),
    :shared("/_calls/buying/*"),
    :shared("/_calls/promises/*"),
    :shared("/_calls/sales/zone_names"),
    :shared("/photos/*"),
  ])
}

// The test above lets a `:shared` route send anything. This one plays a scene twice, changing only
// a secret, and fails if any route then sends an outsider something different.
test "only staff can tell what a member's email address is" with scenarios {
  set_time_limit(5m)
  two_worlds.run(play, worlds => {
    (admin, (bo, _)) = (signed_in("admin"), invited("bo"))
    _ = worlds.secretly_either(
      owner: admin,
      outsiders: [bo, anonymous()],
      () => admin.post_call(Server.people.invite("Ann", "ann@example.com", :member)),
      () => admin.post_call(Server.people.invite("Ann", "amy@example.com", :member)),
    )
  })
}

test "no shopper, visitor or admin can tell that another's promise is waiting" with scenarios {
  set_time_limit(5m)
  two_worlds.run(play, worlds => {
    Cast { ann, bo, cy, sale, sofa } = sofa_for_sale()
    outsiders = [copy cy, anonymous(), signed_in("admin")]
    promise = promise_on(sofa, 70)
    _ = worlds.secretly(owner: bo, outsiders: outsiders, () => bo.post_call(promise))

    // Neither the next id nor a rival promise for the same day may give it away.
    _ = list_item(ann, sale, "Lamp")
    pass_days(1)
    cy.send(promise_on(sofa, 70))
    cy.send(withdrawal_of(sofa, 70))
    cy.send(promise_on(sofa, 55))
  })
}

test "nobody else can tell who bought an item" with scenarios {
  set_time_limit(5m)
  two_worlds.run(play, worlds => {
    Cast { ann, bo, cy, sofa, .. } = sofa_for_sale()
    purchase = purchase_of(sofa)
    _ = worlds.secretly_either(
      owner: ann,
      outsiders: [joined("di"), anonymous()],
      () => bo.post_call(purchase),
      () => cy.post_call(purchase),
    )
  })
}

test "someone who hasn't bought anything can't learn the pickup address" with scenarios {
  set_time_limit(5m)
  two_worlds.run(play, worlds => {
    Cast { ann, bo, sale, sofa, .. } = sofa_for_sale()
    bo.send(promise_on(sofa, 70))
    was = ann.send(Server.sales.details_of(sale))
    moved = Server.sales.change(sale, Edit.of(was, SaleDetails { ..was, directions: "9 Oak Lane" }))
    _ = worlds.secretly(owner: ann, outsiders: [bo, anonymous()], () => ann.post_call(moved))
  })
}

// List what a lower role may use after `except`, so that a route that's added later is refused too.
const only_for_admins = """
  /_calls/people/* except /_calls/people/list /_calls/people/invite /_calls/people/withdraw
  /_calls/people/set_disabled
  """

// This is called for each of two users, on one server. If the test can't make an export work, it
// prints a line to add here, and a release waits for that.
fn set_up_users(name: Str) -> Customer {
  (user, signed_out, admin) = (joined(name), joined("old-{name}"), signed_in("admin"))
  expect signed_out.post("/_calls/sign_out", "").status() == 204
  ((clerk, _), (leaver, leaver_id)) =
    (invited("clerk-{name}", :staff), invited("left-{name}", :staff))
  hold_sale(user, name)
  go_shopping(user, name)
  Customer {
    people: [user],
    staff: [copy admin, copy clerk],  // They may see every user's data.
    staff_only: ["/_calls/people/*"],
    refused: [(signed_out, "/_calls/account/is_staff"), (clerk, only_for_admins)],
    leavers: [(leaver, admin.new_call(Server.people.set_disabled(leaver_id, true)))],
  }
}

fn hold_sale(seller: TestClient, name: Str) {
  sale = start_sale(seller, "{name}'s sale")
  add_photo(seller, list_item(seller, sale, "{name}'s lamp"))
  joined("buyer-{name}").send(purchase_of(list_item(seller, sale, "{name}'s desk")))
  seller.send(take_down_of(list_item(seller, sale, "{name}'s vase")))
}

fn go_shopping(shopper: TestClient, name: Str) {
  neighbor = joined("neighbor-{name}")
  shopper.send(promise_on(list_item(neighbor, start_sale(neighbor), "Rug for {name}"), 70))
}
