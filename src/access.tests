import calls { Edit, ExportCall }
import server/access_test { Customer }
import server/scenarios { TestClient, anonymous, move_clock, wait }
import server/two_worlds { Worlds }
import ./browsing
import ./main { play }
import ./overview
import ./people
import ./photos
import ./pickups
import ./releasing
import ./sales { SaleDetails }
import ./helpers/accounts { invited, joined, set_disabled_by_name, signed_in }
import ./helpers/calendar { pass_days }
import ./helpers/cast { Cast, sofa_for_sale }
import ./helpers/selling {
  add_photo, hiding_of, list_item, move_truck, photo_for, release_of, start_sale, take_down_of,
  tick_of,
}
import ./helpers/shopping {
  look_at, promise_on, purchase_of, request_on, standing_by_on, withdrawal_of,
}

// This fails if a user can see or change what's another's, or use what's only for staff. It finds
// each export by itself. Those that are meant for everyone are listed here.
test "each route keeps users apart" with scenarios {
  set_time_limit(5m)
  access_test.run(play, set_up_users, [
    :shared("/_calls/account/join"),
    :shared("/_calls/reset/*"),
    :shared("/_calls/browsing/*"),
    :shared("/_calls/buying/*"),
    :shared("/_calls/promises/*"),
    :shared("/_calls/sales/zone_names"),
    :shared("/photos/*"),
  ])
}

// The test above lets a `:shared` route send anything. This one plays a scene twice, changing only
// a secret, and fails if any route then sends an outsider something different.
test "only staff can tell what a member's email address is" with scenarios {
  set_time_limit(10m)
  two_worlds.run(play, worlds => {
    (admin, (bo, _)) = (signed_in("admin"), invited("bo"))
    _ = worlds.secretly_either(
      owner: admin,
      outsiders: [bo, anonymous()],
      () => admin.post_call(Server.people.invite("Ann", "ann@example.com", :member)),
      () => admin.post_call(Server.people.invite("Ann", "amy@example.com", :member)),
    )

    lamp = list_item(admin, start_sale(admin), "Lamp")
    add_photo(admin, lamp)
    pry_into(lamp, [bo, anonymous()])
    try_to_hide(lamp, [bo, anonymous()])
  })
}

test "no shopper, visitor, staff or admin can tell that another's promise is waiting"
    with scenarios {
  set_time_limit(10m)
  two_worlds.run(play, worlds => {
    Cast { ann, bo, cy, sale, sofa } = sofa_for_sale()
    (desk, vase) = (list_item(ann, sale, "Desk"), list_item(ann, sale, "Vase"))
    add_photo(ann, desk)
    outsiders = with_onlookers([cy])
    (on_desk, on_vase, on_sofa) = (promise_on(desk, 70), promise_on(vase, 70), promise_on(sofa, 70))
    _ = worlds.secretly(owner: bo, outsiders: outsiders, () => {
      bo.send(on_desk)
      bo.send(on_vase)
      bo.post_call(on_sofa)
    })

    // Cy ends up buying the desk, and staff take the vase down.
    pry_into(desk, outsiders)
    pry_into(vase, outsiders[1..])

    // Neither the next id, even after a mail to Bo, nor a rival promise may give it away.
    move_truck(ann, sale, 6)
    _ = list_item(ann, sale, "Lamp")
    pass_days(1)
    cy.send(promise_on(sofa, 70))
    cy.send(withdrawal_of(sofa, 70))
    cy.send(promise_on(sofa, 55))

    // Nor may Bo's notice, at six.
    move_clock(10h)
    wait(10s)
    _ = list_item(ann, sale, "Rug")
  })
}

test "staff can't tell whether disabling someone canceled a promise" with scenarios {
  set_time_limit(10m)
  two_worlds.run(play, worlds => {
    Cast { ann, bo, cy, sale, sofa } = sofa_for_sale()
    add_photo(ann, sofa)
    outsiders = with_onlookers([cy])
    sign = list_item(ann, sale, "Sign")
    (on_sofa, on_sign) = (promise_on(sofa, 85), promise_on(sign, 85))

    // Ann sees the promises while they wait, and afterward nobody is left who could tell.
    _ = worlds.secretly(owner: ann, outsiders: outsiders, () => {
      bo.send(on_sign)
      bo.post_call(on_sofa)
    })

    _ = ann.send(Server.overview.of_sale(sale))
    set_disabled_by_name(outsiders[2], "bo", true)
    _ = list_item(ann, sale, "Lamp")
    pass_days(1)
    pry_into(sofa, outsiders)
    cy.send(purchase_of(sign))
    try_to_hide(sign, outsiders)
  })
}

test "nobody else can tell who bought an item" with scenarios {
  set_time_limit(10m)
  two_worlds.run(play, worlds => either_gets_sofa(edit worlds, sofa => purchase_of(sofa)))
}

test "nobody else can tell whose promise won an item" with scenarios {
  set_time_limit(10m)
  two_worlds.run(play, worlds => either_gets_sofa(edit worlds, sofa => promise_on(sofa, 85)))
}

// Bo gets the sofa and the sign in one world, and Cy in the other. Di's promises lose in both.
fn either_gets_sofa(edit worlds: Worlds, way_to_get: fn(Str) -> ExportCall<()>) {
  Cast { ann, bo, cy, sale, sofa } = sofa_for_sale()
  add_photo(ann, sofa)
  di = joined("di")
  sign = list_item(ann, sale, "Sign")
  for id in [sofa, sign] { di.send(promise_on(id, 70)) }
  outsiders = with_onlookers([di, joined("ed")])
  (on_sofa, on_sign) = (way_to_get(sofa), way_to_get(sign))
  _ = worlds.secretly_either(
    owner: ann,
    outsiders: outsiders,
    () => {
      bo.send(on_sign)
      bo.post_call(on_sofa)
    },
    () => {
      cy.send(on_sign)
      cy.post_call(on_sofa)
    },
  )

  pass_days(1)
  buyer_id = copy ann.send(Server.pickups.of_sale(sale))[0].id
  ann.send(Server.pickups.set_picked_up(sofa, buyer_id, true))
  pry_into(sofa, outsiders)

  try_to_hide(sign, outsiders)
  pry_into(list_item(ann, sale, "Lamp"), outsiders)
}

test "nobody else can tell who asked out or was released" with scenarios {
  set_time_limit(10m)
  two_worlds.run(play, worlds => {
    Cast { ann, bo, cy, sale, sofa } = sofa_for_sale()
    add_photo(ann, sofa)
    (di, desk) = (joined("di"), list_item(ann, sale, "Desk"))
    for id in [sofa, desk] { di.send(promise_on(id, 70)) }
    outsiders = with_onlookers([di])
    (on_sofa, on_desk) = (purchase_of(sofa), purchase_of(desk))
    (bos_release, cys_release) = (release_of(sale, "bo", [sofa]), release_of(sale, "cy", [sofa]))

    // Bo is released from the sofa and asks out of the desk. Or Cy is released, and keeps the desk.
    _ = worlds.secretly_either(
      owner: ann,
      outsiders: outsiders,
      () => {
        for call in [on_sofa, on_desk, request_on(sofa), request_on(desk)] { bo.send(call) }
        ann.post_call(bos_release)
      },
      () => {
        for call in [on_sofa, on_desk, request_on(sofa)] { cy.send(call) }
        ann.post_call(cys_release)
      },
    )

    for id in [desk, sofa] { pry_into(id, outsiders) }
  })
}

test "no shopper or staff can tell that someone else is standing by" with scenarios {
  set_time_limit(10m)
  two_worlds.run(play, worlds => {
    Cast { ann, bo, cy, sale, sofa } = sofa_for_sale()
    add_photo(ann, sofa)
    di = joined("di")
    for shopper in [cy, di] { shopper.send(promise_on(sofa, 70)) }
    for call in [withdrawal_of(sofa, 70), promise_on(sofa, 70)] { cy.send(call) }
    bo.send(purchase_of(sofa))
    sign = list_item(ann, sale, "Sign")
    di.send(promise_on(sign, 70))
    bo.send(purchase_of(sign))
    outsiders = [cy, bo, invited("clerk", :staff).0]
    (for_sign, for_sofa) = (standing_by_on(sign, 70), standing_by_on(sofa, 70))
    _ = worlds.secretly(owner: di, outsiders: outsiders, () => {
      di.send(for_sign)
      di.post_call(for_sofa)
    })

    pry_into(sofa, outsiders)
    try_to_hide(sign, outsiders)

    // Nor may the next id, after Di is mailed a new moving day, or a refusal for the old one.
    move_truck(ann, sale, 6)
    wait(10s)
    _ = list_item(ann, sale, "Lamp")
    for outsider in outsiders { _ = outsider.post_call(for_sofa) }
  })
}

test "after a release, no shopper can tell that another's promise is waiting again" with scenarios {
  set_time_limit(10m)
  two_worlds.run(play, worlds => {
    Cast { ann, bo, sale, sofa, .. } = sofa_for_sale(collect_days: 1)
    add_photo(ann, sofa)
    (di, ed) = (joined("di"), joined("ed"))
    outsiders = [ed, bo, invited("clerk", :staff).0]
    (promise, purchase, standby) =
      (promise_on(sofa, 55), purchase_of(sofa), standing_by_on(sofa, 55))
    ed.send(promise_on(sofa, 70))
    _ = worlds.secretly_either(
      owner: di,
      outsiders: outsiders,
      () => {
        di.send(promise)
        bo.send(purchase)
        di.post_call(standby)
      },
      () => bo.post_call(purchase),
    )

    pass_days(2)
    ann.send(release_of(sale, "bo", [sofa]))
    ed.send(promise_on(sofa, 55))
    ed.send(withdrawal_of(sofa, 55))
    try_to_hide(sofa, outsiders)  // It's for sale, so they're refused.
    pry_into(sofa, outsiders)
    sign = list_item(ann, sale, "Sign")
    ed.send(purchase_of(sign))
    try_to_hide(sign, outsiders)
  })
}

test "someone who has bought nothing at a sale can't learn its pickup address" with scenarios {
  set_time_limit(10m)
  two_worlds.run(play, worlds => {
    Cast { ann, bo, cy, sale, sofa } = sofa_for_sale()
    desk = list_item(ann, sale, "Desk")
    add_photo(ann, desk)
    for id in [sofa, desk] { bo.send(promise_on(id, 70)) }
    cy.send(promise_on(desk, 85))
    outsiders = with_onlookers([bo])
    was = ann.send(Server.sales.details_of(sale))
    moved = Server.sales.change(sale, Edit.of(was, SaleDetails { ..was, directions: "9 Oak Lane" }))
    _ = worlds.secretly(owner: ann, outsiders: outsiders, () => ann.post_call(moved))

    // Bo has one promise waiting here, loses another, and buys something at a different sale.
    pass_days(1)
    pry_into(desk, outsiders)
    pry_into(list_item(cy, start_sale(cy, "Cy's sale"), "Lamp"), outsiders)
  })
}

fn with_onlookers(shoppers: [TestClient]) -> List<TestClient> {
  shoppers + [anonymous(), invited("clerk", :staff).0, signed_in("admin")]
}

// Each outsider tries these on an item, and two_worlds compares the answers and the refusals. It
// makes up calls of its own too, but their arguments seldom get as far.
fn pry_into(id: Str, outsiders: [TestClient]) {
  if look_at(anonymous(), id).offer.photo_version is some(version) {
    for outsider in outsiders { _ = outsider.get("/photos/{id}/{version}") }
  }

  sale = anonymous().send(Server.browsing.item_page(id)).sale.id
  attempts = [
    photo_for(id),
    Server.photos.remove(id),
    tick_of(id, "bo", is_picked_up: false),
    release_of(sale, "bo", [id]),
    request_on(id),
    standing_by_on(id, 70),
    promise_on(id, 70),
    withdrawal_of(id, 70),
    purchase_of(id),
    take_down_of(id),
  ]

  for attempt in attempts {
    for outsider in outsiders { _ = outsider.post_call(attempt) }
  }
}

// This isn't in pry_into, or there'd be no sold item left to look at.
fn try_to_hide(id: Str, outsiders: [TestClient]) {
  hiding = hiding_of(id)
  for outsider in outsiders { _ = outsider.post_call(hiding) }
}

// List what a lower role may use after `except`, so that a route that's added later is refused too.
const only_for_admins = """
  /_calls/people/* except /_calls/people/list /_calls/people/invite /_calls/people/withdraw
  /_calls/people/set_disabled
  """

// This is called for each of two users, on one server. If the test can't make an export work, it
// prints a line to add here.
fn set_up_users(name: Str) -> Customer {
  (user, signed_out, admin) = (joined(name), joined("old-{name}"), signed_in("admin"))
  expect signed_out.post("/_calls/sign_out", "").status() == 204
  ((clerk, _), (leaver, leaver_id)) =
    (invited("clerk-{name}", :staff), invited("left-{name}", :staff))
  hold_sale(user, name)
  go_shopping(user, name)
  Customer {
    people: [user],
    staff: [copy admin, copy clerk],  // They may see every user's data.
    staff_only: ["/_calls/people/*", "/_calls/hiding/*"],
    refused: [(signed_out, "/_calls/account/is_staff"), (clerk, only_for_admins)],
    leavers: [(leaver, admin.new_call(Server.people.set_disabled(leaver_id, true)))],
  }
}

fn hold_sale(seller: TestClient, name: Str) {
  sale = start_sale(seller, "{name}'s sale")
  add_photo(seller, list_item(seller, sale, "{name}'s lamp"))
  joined("buyer-{name}").send(purchase_of(list_item(seller, sale, "{name}'s desk")))
  seller.send(take_down_of(list_item(seller, sale, "{name}'s vase")))

  (no_show, bed) = (Text("no-show-{name}"), list_item(seller, sale, "{name}'s bed"))
  joined(no_show).send(purchase_of(bed))
  set_disabled_by_name(signed_in("admin"), no_show, true)
  seller.send(release_of(sale, no_show, [bed]))
}

fn go_shopping(shopper: TestClient, name: Str) {
  neighbor = joined("neighbor-{name}")
  shopper.send(promise_on(list_item(neighbor, start_sale(neighbor), "Rug for {name}"), 70))
  stool = list_item(neighbor, start_sale(neighbor), "Stool for {name}")
  shopper.send(purchase_of(stool))
  shopper.send(Server.releasing.set_asking_out(stool, true))
  chair = list_item(neighbor, start_sale(neighbor), "Chair for {name}")
  shopper.send(promise_on(chair, 70))
  joined("rival-{name}").send(purchase_of(chair))
  shopper.send(standing_by_on(chair, 70))
}
