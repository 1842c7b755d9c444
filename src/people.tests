import tasks
import test_tabs
import server/scenarios { anonymous, checkpoint }
import ./main { play }
import ./people
import ./reset
import ./helpers/accounts { id_of, invited, joined, mailed_code, set_disabled_by_name, signed_in }
import ./helpers/calendar { pass_days }
import ./helpers/cast { Cast, sofa_for_sale }
import ./helpers/selling { list_item, move_truck, start_sale }
import ./helpers/shopping { look_at, promise_on, purchase_of, yours }

test "an admin invites someone as staff, demotes them, and disables them"
    with scenarios, test_tabs {
  play(() => {
    (office, since) = (signed_in("admin").open_tab("/account"), checkpoint())
    office.click("People")
    office.type("Their name", "ann")
    office.type("Their email", "ann@example.com")
    office.type("Their role", "staff")
    office.click("Invite")
    anonymous().send(Server.reset.set_password(mailed_code("ann", since), "a-password"))

    ann = signed_in("ann")
    expect ann.send(Server.people.list()).size == 2
    office.click("Make ann@example.com member")
    expect ann.send(Server.people.list()) fails e and e.kind is :forbidden
    office.click("Disable ann@example.com")
    expect ann.send(Server.people.list()) fails e and e.kind is :signed_out
  })
}

test "staff can't give a role, or change their equals or an admin" with scenarios {
  play(() => {
    ((ann, _), _) = (invited("ann", :staff), invited("bo", :staff))
    inviting = Server.people.invite("cy", "cy@example.com", :staff)
    expect ann.send(inviting) fails e and e.kind is :forbidden
    for person in ann.send(Server.people.list()) {
      expect ann.send(Server.people.set_disabled(person.id, true)) fails e and e.kind is :forbidden
    }
  })
}

test "an admin can disable another, even the first, but not themselves" with scenarios {
  play(() => {
    ((ann, ann_id), first) = (invited("ann", :admin), signed_in("admin"))
    ann.send(Server.people.set_disabled(id_of(ann, "admin"), true))
    expect first.send(Server.people.list()) fails e and e.kind is :signed_out
    expect ann.send(Server.people.set_disabled(ann_id, true)) fails e and e.kind is :forbidden
  })
}

test "an invitation that's deleted frees its address, but an account can't be deleted"
    with scenarios {
  play(() => {
    (admin, since) = (signed_in("admin"), checkpoint())
    admin.send(Server.people.invite("di", "di@example.com", :member))
    code = mailed_code("di", since)
    admin.send(Server.people.withdraw(id_of(admin, "di")))
    expect admin.send(Server.people.list()).map(it => copy it.email) == ["admin@example.com"]
    expect anonymous().send(Server.reset.set_password(code, "a-password")) fails _

    di = joined("di")
    expect admin.send(Server.people.withdraw(id_of(admin, "di"))) fails _
    expect di.send(Server.account.my_name()) == "di"
  })
}

// ## Disabling a shopper

test "disabling cancels a promise for good, unless it has already won" with scenarios {
  is_disabled_in_time = each(true, false)
  play(() => {
    Cast { cy, sofa, .. } = sofa_for_sale()
    (clerk, _) = invited("clerk", :staff)
    joined("ed").send(promise_on(sofa, 85))
    for shopper in [cy, joined("di")] { shopper.send(promise_on(sofa, 70)) }
    if is_disabled_in_time { set_disabled_by_name(clerk, "ed", true) }
    pass_days(1)
    if not is_disabled_in_time { set_disabled_by_name(clerk, "ed", true) }
    set_disabled_by_name(clerk, "ed", false)

    ed = signed_in("ed")
    if is_disabled_in_time {
      seen = look_at(ed, sofa)
      expect seen.outcome is :for_sale and seen.offer.price == 85 and seen.my_figure is none
      pass_days(1)
      expect look_at(cy, sofa).outcome == yours(3, 70)
    } else {
      pass_days(1)
      expect look_at(ed, sofa).outcome == yours(2, 85)
    }
  })
}

test "disabling cancels promises at every sale, and leaves purchases and their own sale"
    with scenarios {
  play(() => {
    Cast { ann, bo, cy, sale, sofa } = sofa_for_sale()
    (lamp, rug) = (list_item(ann, sale, "Lamp"), list_item(cy, start_sale(cy), "Rug"))
    bike = list_item(bo, start_sale(bo), "Bike")
    bo.send(purchase_of(lamp))
    for id in [sofa, rug] { bo.send(promise_on(id, 55)) }
    cy.send(promise_on(bike, 55))

    // A promise that's cut off could be revived, so it has to go too.
    move_truck(ann, sale, 3)
    set_disabled_by_name(signed_in("admin"), "bo", true)
    move_truck(ann, sale, 5)
    pass_days(3)
    expect [sofa, rug].all(id => look_at(cy, id).outcome is :for_sale)
    expect look_at(cy, bike).outcome == yours(4, 55)
    set_disabled_by_name(signed_in("admin"), "bo", false)
    expect look_at(signed_in("bo"), lamp).outcome == yours(1, 100)
  })
}

test "a promise that races its maker's disabling never wins" with scenarios {
  set_time_limit(2m)
  play(() => {
    Cast { bo, cy, sofa, .. } = sofa_for_sale()
    admin = signed_in("admin")
    calls = [
      bo.with_slow_body(each(0s, 2s)).new_call(promise_on(sofa, 85)),
      admin.new_call(Server.people.set_disabled(id_of(admin, "bo"), true)),
    ]

    replies = simulate(only: [], () => tasks.map_index(2, i => calls[i].send()))
    expect replies[1].status() == 200
    pass_days(1)
    expect look_at(cy, sofa).outcome is :for_sale
  })
}
