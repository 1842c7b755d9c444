import tasks
import test_tabs { css }
import server/scenarios { TestClient, checkpoint, wait }
import ./browsing
import ./finds
import ./main { play }
import ./overview
import ./people
import ./pickups
import ./helpers/accounts { id_of, joined, refusal, set_disabled_by_name, signed_in }
import ./helpers/calendar { march, pass_days }
import ./helpers/cast { Cast, sofa_for_sale }
import ./helpers/mailbox { letters_to, openings_to }
import ./helpers/selling { edit_of, hiding_of, list_item, move_truck, release_of, tick_of }
import ./helpers/shopping {
  look_at, new_moving_day, promise_on, purchase_of, request_on, standing_by_on, yours,
}

fn only_find(shopper: TestClient) -> finds.Find {
  copy shopper.send(Server.finds.mine())[0].finds[0]
}

test "a shopper stands by in their finds, and can stop" with scenarios, test_tabs {
  stops = each(false, true)
  play(() => {
    Cast { ann, bo, cy, sale, sofa } = sofa_for_sale(collect_days: 1)
    cy.send(promise_on(sofa, 80))
    bo.send(purchase_of(sofa))
    tab = cy.open_tab("/finds")
    tab.click("Stand by at $80 for Sofa")
    expect tab.has_text(
      css("dialog"),
      "collect it within 1 day, and by Friday, Mar 5 at the latest.",
    )
    tab.click("Stand by")
    expect tab.texts(css(".list .badge")) == ["Standing by at $80"]
    if stops {
      tab.click("Stop standing by for Sofa")
      expect tab.texts(css(".list .badge")) == ["Missed"]
    }

    pass_days(2)
    ann.send(release_of(sale, "bo", [sofa]))
    expect look_at(cy, sofa).outcome == if stops { :for_sale } else { yours(3, 70) }
  })
}

test "the first made of the promises that stand by and are reached wins at once" with scenarios {
  (days, winner, price, deadline) =
    each((2, "cy", "70", "Thursday, March 4"), (3, "di", "55", "Friday, March 5"))
  play(() => {
    Cast { ann, bo, cy, sale, sofa } = sofa_for_sale(collect_days: 1)
    (di, ed) = (joined("di"), joined("ed"))
    for (shopper, figure) in [(ed, Price(70)), (di, Price(55)), (cy, Price(70))] {
      shopper.send(promise_on(sofa, figure))
    }

    bo.send(purchase_of(sofa))
    cy.send(standing_by_on(sofa, 70))
    di.send(standing_by_on(sofa, 55))
    pass_days(days)
    wait(10s)

    since = checkpoint()
    ann.send(release_of(sale, "bo", [sofa]))
    wait(10s)
    expect letters_to(winner, since).map(it => it[..2].list())
      == [["You get Sofa for {price}.00 USD.", "Collect it by {deadline}."]]
    expect openings_to("ann", since) == ["{winner} gets Sofa for {price}.00 USD."]
    expect letters_to("bo", since).size == 1 and since.outgoing_calls("MAIL").size == 3
    for stale in [release_of(sale, "bo", [sofa]), tick_of(sofa, "bo")] {
      expect refusal(ann, stale) == "It has gone to someone else since you saw it."
    }

    pass_days(4)
    wait(10s)
    expect since.outgoing_calls("MAIL").size == 3
  })
}

test "a promise that stands by and isn't reached yet waits again, ahead of new ones"
    with scenarios {
  play(() => {
    Cast { ann, bo, sale, sofa, .. } = sofa_for_sale(collect_days: 1)
    (di, ed) = (joined("di"), joined("ed"))
    di.send(promise_on(sofa, 55))
    ed.send(promise_on(sofa, 70))
    bo.send(purchase_of(sofa))
    di.send(standing_by_on(sofa, 55))
    pass_days(2)
    since = checkpoint()
    ann.send(release_of(sale, "bo", [sofa]))
    wait(10s)

    line = copy ann.send(Server.overview.of_sale(sale)).lines[0]
    expect line.prospect is :promised
      and line.day == march(4)
      and line.price == 55
      and line.price_today == 70
    expect refusal(ann, edit_of(ann, sofa, listing => { listing.drop = 1 }))
      .contains("Someone has promised")
    expect letters_to("di", since)[0][0].ends_with("Your promise of 55.00 USD is waiting again.")
    expect letters_to("ed", since)[0][0].ends_with("Your promise of 70.00 USD has ended.")

    ed.send(promise_on(sofa, 55))
    pass_days(1)
    wait(10s)
    expect look_at(di, sofa).outcome == yours(4, 55)
    expect letters_to("di", since)[1][0] == "You get Sofa for 55.00 USD."
  })
}

test "someone who missed an item gets the same mail whoever else is standing by" with scenarios {
  has_rival = each(false, true)
  play(() => {
    Cast { ann, bo, sale, sofa, .. } = sofa_for_sale(collect_days: 1)
    (di, ed, since) = (joined("di"), joined("ed"), checkpoint())
    if has_rival { di.send(promise_on(sofa, 55)) }
    ed.send(promise_on(sofa, 70))
    bo.send(purchase_of(sofa))
    if has_rival { di.send(standing_by_on(sofa, 55)) }
    pass_days(2)
    ann.send(release_of(sale, "bo", [sofa]))
    wait(10s)
    expect letters_to("ed", since) == [
      [
        "Sofa is back on sale, at 70.00 USD on Wednesday, March 3. Your promise of 70.00 USD has ended.",
        "See the sale: https://app.example/sales/{sale}",
      ],
    ]
  })
}

test "the seller's screens don't show that anyone is standing by" with scenarios {
  play(() => {
    Cast { ann, bo, cy, sale, sofa } = sofa_for_sale()
    cy.send(promise_on(sofa, 70))
    bo.send(purchase_of(sofa))
    before = sellers_screens(ann, sale, sofa)
    cy.send(standing_by_on(sofa, 70))
    expect sellers_screens(ann, sale, sofa) == before
  })
}

fn sellers_screens(
  seller: TestClient,
  sale: Str,
  id: Str,
) -> (overview.Overview, List<pickups.Buyer>, browsing.ItemPage) {
  (
    seller.send(Server.overview.of_sale(sale)),
    seller.send(Server.pickups.of_sale(sale)),
    seller.send(Server.browsing.item_page(id)),
  )
}

test "nobody who stood by gets the item, or a mail, once the sale is over" with scenarios {
  play(() => {
    Cast { ann, bo, cy, sale, sofa } = sofa_for_sale(collect_days: 1)
    cy.send(promise_on(sofa, 50))
    pass_days(3)
    bo.send(purchase_of(sofa))
    cy.send(standing_by_on(sofa, 50))
    pass_days(1)
    expect refusal(ann, release_of(sale, "bo", [sofa])).contains("still has time")
    pass_days(1)
    expect not only_find(cy).is_standing_by
    expect refusal(cy, standing_by_on(sofa, 50)) == "This sale is over."

    since = checkpoint()
    ann.send(release_of(sale, "bo", [sofa]))
    wait(10s)
    expect look_at(cy, sofa).outcome is :unsold and letters_to("cy", since).is_empty()
  })
}

test "disabling ends standing by for good, and nobody gets what's hidden" with scenarios {
  is_hidden = each(false, true)
  play(() => {
    Cast { ann, bo, cy, sale, sofa } = sofa_for_sale(collect_days: 1)
    (di, admin) = (joined("di"), signed_in("admin"))
    for shopper in [cy, di] { shopper.send(promise_on(sofa, 70)) }
    bo.send(purchase_of(sofa))
    for shopper in [cy, di] { shopper.send(standing_by_on(sofa, 70)) }
    for is_disabled in [true, false] { set_disabled_by_name(admin, "cy", is_disabled) }
    expect not only_find(signed_in("cy")).is_standing_by
    if is_hidden {
      stale = standing_by_on(sofa, 70)
      admin.send(hiding_of(sofa))
      expect refusal(di, stale) == "It has been taken off the sale."
    }

    pass_days(2)
    ann.send(release_of(sale, "bo", [sofa]))
    if is_hidden {
      expect look_at(ann, sofa).outcome is :unsold and look_at(ann, sofa).is_hidden
    } else {
      expect look_at(di, sofa).outcome == yours(3, 70)
    }
  })
}

test "a choice lasts for one deal, even if the next is on the same day at the same price"
    with scenarios {
  chooses_again = each(false, true)
  play(() => {
    Cast { ann, bo, cy, sale, sofa } = sofa_for_sale()
    di = joined("di")
    for shopper in [bo, cy, di] { shopper.send(promise_on(sofa, 85)) }
    pass_days(1)
    for shopper in [cy, di] { shopper.send(standing_by_on(sofa, 85)) }
    bo.send(request_on(sofa))
    ann.send(release_of(sale, "bo", [sofa]))
    expect look_at(cy, sofa).outcome == yours(2, 85) and not only_find(di).is_standing_by
    expect di.send(standing_by_on(sofa, 85)) fails e and e.code == "changed_elsewhere"
    if chooses_again { di.send(standing_by_on(sofa, 85, deal_number: 1)) }

    cy.send(request_on(sofa))
    ann.send(release_of(sale, "cy", [sofa]))
    expect look_at(di, sofa).outcome == if chooses_again { yours(2, 85) } else { :for_sale }
  })
}

test "only someone whose promise missed stands by, and with the figure that they promised"
    with scenarios {
  play(() => {
    Cast { ann, bo, cy, sofa, .. } = sofa_for_sale()
    for shopper in [bo, cy] { shopper.send(promise_on(sofa, 70)) }
    expect refusal(cy, standing_by_on(sofa, 70)).starts_with("It's for sale")
    bo.send(purchase_of(sofa))
    expect refusal(bo, standing_by_on(sofa, 70)) == "It's already yours."
    for other in [ann, joined("di")] {
      expect refusal(other, standing_by_on(sofa, 70)) == "You have no promise on that."
    }

    expect cy.send(standing_by_on(sofa, 55)) fails e and e.code == "changed_elsewhere"

    // He mustn't learn that it has been picked up.
    ann.send(tick_of(sofa, "bo"))
    cy.send(standing_by_on(sofa, 70))
  })
}

// ## Between people

test "a truck that has moved stops a shopper from standing by, but not from backing out"
    with scenarios, test_tabs {
  play(() => {
    Cast { ann, bo, cy, sale, sofa } = sofa_for_sale()
    lamp = list_item(ann, sale, "Lamp")
    for id in [sofa, lamp] { bo.send(promise_on(id, 55)) }
    cy.send(purchase_of(sofa))
    tab = bo.open_tab("/finds")
    tab.click("Stand by at $55 for Sofa")
    move_truck(ann, sale, 6)
    wait(10s)
    tab.click("Stand by")
    expect not only_find(bo).is_standing_by
    expect tab.has_text(css("body"), new_moving_day)
    tab.click("Stand by at $55 for Sofa")
    expect tab.has_text(css("dialog"), "collect it by Saturday, Mar 6")
    tab.click("Stand by")
    expect only_find(bo).is_standing_by

    // A page takes a moment to hear of a change, and catches up when it saves.
    move_truck(ann, sale, 7)
    expect tab.has_text(css("main"), "The truck comes on Saturday")
    tab.click("Stop standing by for Sofa")
    expect not only_find(bo).is_standing_by
    tab.click("Withdraw my promise on Lamp")
    move_truck(ann, sale, 6)
    expect tab.has_text(css("main"), "The truck comes on Sunday")
    tab.click("Withdraw it")
    expect look_at(bo, lamp).my_figure is none
  })
}

test "whoever stops standing by as the deal is released is told if they were too late"
    with scenarios {
  set_time_limit(2m)
  (figure, too_late) =
    each((Price(70), "It's already yours."), (Price(55), "your promise is waiting"))
  play(() => {
    Cast { ann, bo, cy, sale, sofa } = sofa_for_sale(collect_days: 1)
    cy.send(promise_on(sofa, figure))
    bo.send(purchase_of(sofa))
    cy.send(standing_by_on(sofa, figure))
    pass_days(2)
    racing = [
      ann.new_call(release_of(sale, "bo", [sofa])),
      cy.new_call(standing_by_on(sofa, figure, is_standing_by: false)),
    ]
    replies = simulate(only: [], () => tasks.map_index(2, i => racing[i].send()))
    has_stopped = replies[1].status() == 200
    expect replies[0].status() == 200 and has_stopped != replies[1].contains(too_late)
    pass_days(1)
    expect (look_at(cy, sofa).outcome is :for_sale) == has_stopped
  })
}

test "standing by that races the shopper's disabling never wins" with scenarios {
  set_time_limit(2m)
  play(() => {
    Cast { ann, bo, cy, sale, sofa } = sofa_for_sale(collect_days: 1)
    admin = signed_in("admin")
    cy.send(promise_on(sofa, 70))
    bo.send(purchase_of(sofa))
    racing = [
      cy.with_slow_body(each(0s, 2s)).new_call(standing_by_on(sofa, 70)),
      admin.new_call(Server.people.set_disabled(id_of(admin, "cy"), true)),
    ]

    replies = simulate(only: [], () => tasks.map_index(2, i => racing[i].send()))
    expect replies[1].status() == 200
    pass_days(2)
    ann.send(release_of(sale, "bo", [sofa]))
    expect look_at(ann, sofa).outcome is :for_sale
  })
}
