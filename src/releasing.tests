import tasks
import test_tabs { css }
import server/scenarios { becomes_true, checkpoint, wait }
import ../share/offers { Offer }
import ./browsing
import ./finds
import ./main { play }
import ./pickups
import ./helpers/accounts { invited, refusal, set_disabled_by_name, signed_in }
import ./helpers/calendar { march, pass_days }
import ./helpers/cast { Cast, sofa_for_sale }
import ./helpers/mailbox { hold_mail, let_mail_out_by_restart, letters_to, openings_to }
import ./helpers/selling {
  add_photo, hiding_of, list_item, release_of, start_sale, tick_of, total_sold,
}
import ./helpers/shopping { look_at, promise_on, purchase_of, request_on, yours }

const too_soon = "Its buyer still has time to collect Sofa."

test "only the seller releases an overdue deal, and the item is then for sale to everyone else"
    with scenarios {
  play(() => {
    Cast { ann, bo, cy, sale, sofa } = sofa_for_sale(collect_days: 1)
    add_photo(ann, sofa)
    (as_listed, release) = (look_at(bo, sofa).offer, release_of(sale, "bo", [sofa]))
    bo.send(purchase_of(sofa))
    pass_days(1)
    expect refusal(ann, release) == too_soon

    pass_days(1)
    for other in [bo, invited("clerk", :staff).0, signed_in("admin")] {
      expect refusal(other, release) == "You have no such sale."
    }

    expect look_at(bo, sofa).outcome == yours(1, 100) and total_sold(ann, sale) == 100
    ann.send(release)
    expect look_at(cy, sofa).outcome is :for_sale
    expect look_at(cy, sofa).offer == Offer { ..as_listed, price: 70 }
    expect total_sold(ann, sale) == 0 and ann.send(Server.pickups.of_sale(sale)).is_empty()
    expect bo.send(Server.browsing.item_page(sofa)).directions is none
    for call in [purchase_of(sofa), promise_on(sofa, 55)] {
      expect refusal(bo, call).starts_with("You were released from this")
    }

    since = checkpoint()
    cy.send(purchase_of(sofa))
    wait(10s)
    expect letters_to("cy", since)[0][..2]
      == ["You get Sofa for 70.00 USD.", "Collect it by Thursday, March 4."]
    for stale in [release, tick_of(sofa, "bo")] {
      expect refusal(ann, stale) == "It has gone to someone else since you saw it."
    }
  })
}

test "a release that's allowed only after moving day leaves the item unsold" with scenarios {
  play(() => {
    Cast { ann, bo, cy, sale, sofa } = sofa_for_sale()
    cy.send(promise_on(sofa, 55))
    bo.send(purchase_of(sofa))
    pass_days(4)
    expect refusal(ann, release_of(sale, "bo", [sofa])) == too_soon
    pass_days(1)
    ann.send(release_of(sale, "bo", [sofa]))
    expect look_at(cy, sofa).outcome is :unsold
  })
}

test "a disabled buyer can be released at once, but not once they're enabled" with scenarios {
  is_enabled_again = each(false, true)
  play(() => {
    Cast { ann, bo, sale, sofa, .. } = sofa_for_sale()
    bo.send(purchase_of(sofa))
    set_disabled_by_name(signed_in("admin"), "bo", true)
    if is_enabled_again { set_disabled_by_name(signed_in("admin"), "bo", false) }
    expect refusal(ann, release_of(sale, "bo", [sofa]))
      == if is_enabled_again { too_soon } else { "" }
  })
}

test "if one of the deals that are named can't be released, none is" with scenarios {
  play(() => {
    Cast { ann, bo, cy, sale, sofa } = sofa_for_sale(collect_days: 1)
    (lamp, desk, vase) =
      (list_item(ann, sale, "Lamp"), list_item(ann, sale, "Desk"), list_item(ann, sale, "Vase"))
    elsewhere = list_item(ann, start_sale(ann, collect_days: 1), "Rug")
    for id in [sofa, lamp, elsewhere] { bo.send(purchase_of(id)) }
    cy.send(purchase_of(desk))
    ann.send(tick_of(lamp, "bo"))
    pass_days(2)
    for (other, reason) in [
      (lamp, "Lamp has been picked up, so it can't be released."),
      (desk, "It has gone to someone else since you saw it."),
      (vase, "Nobody has bought that."),
      (elsewhere, "You have no such item."),
    ] {
      expect refusal(ann, release_of(sale, "bo", [sofa, other])) == reason
    }

    expect total_sold(ann, sale) == 300
    ann.send(release_of(sale, "bo", [sofa, sofa]))
    expect total_sold(ann, sale) == 200
    expect bo.send(Server.finds.mine())[0].directions == "12 Elm Street"
  })
}

// ## Asking out

test "a buyer asks out, takes it back and asks again, and the seller is mailed once"
    with scenarios, test_tabs {
  play(() => {
    Cast { ann, bo, sale, sofa, .. } = sofa_for_sale(collect_days: 1)
    bo.send(promise_on(sofa, 85))
    pass_days(1)
    wait(10s)
    (since, buyer) = (checkpoint(), bo.open_tab("/finds"))
    seller = ann.open_tab("/selling/{sale}?show=pickups")
    buyer.click("Ask to be released from Sofa")
    buyer.click("Ask")
    expect buyer.has_text(css(".list"), "You've asked to be released.")
    expect becomes_true(
      10s,
      () => seller.texts(css(".terms")) == ["Asks to be released · Collect by Wednesday, Mar 3"],
    )
    buyer.click("Take back my request on Sofa")
    expect becomes_true(10s, () => seller.texts(css(".terms")) == ["Collect by Wednesday, Mar 3"])
    expect refusal(ann, release_of(sale, "bo", [sofa])) == too_soon

    bo.send(request_on(sofa))
    wait(10s)
    expect openings_to("ann", since) == ["bo has asked to be released from Sofa."]
    expect look_at(bo, sofa).outcome == yours(2, 85)
    ann.send(release_of(sale, "bo", [sofa]))
    expect look_at(bo, sofa).outcome is :for_sale and look_at(bo, sofa).offer.price == 85
    pass_days(4)
    expect look_at(bo, sofa).outcome is :unsold
  })
}

test "a request is its buyer's alone, and is for one deal" with scenarios {
  play(() => {
    Cast { ann, bo, cy, sale, sofa } = sofa_for_sale()
    expect refusal(bo, request_on(sofa)) == "That isn't yours."
    bo.send(purchase_of(sofa))
    for other in [ann, cy, signed_in("admin")] {
      expect refusal(other, request_on(sofa)) == "That isn't yours."
    }

    // Taking back what was never asked doesn't use up the mail.
    since = checkpoint()
    for is_asking in [false, true] { bo.send(request_on(sofa, is_asking: is_asking)) }
    ann.send(release_of(sale, "bo", [sofa]))
    cy.send(purchase_of(sofa))
    for is_asking in [false, true] {
      expect refusal(bo, request_on(sofa, is_asking: is_asking))
        == "You've already been released from that."
    }

    expect refusal(ann, release_of(sale, "cy", [sofa])) == too_soon
    cy.send(request_on(sofa))
    wait(10s)
    expect letters_to("ann", since).count(it => it[0].contains("has asked")) == 2
  })
}

test "what's ticked off can't be asked out of or released" with scenarios, test_tabs {
  play(() => {
    Cast { ann, bo, sale, sofa, .. } = sofa_for_sale()
    bo.send(purchase_of(sofa))
    bo.send(request_on(sofa))
    ann.send(tick_of(sofa, "bo"))
    expect refusal(bo, request_on(sofa)) == "You've already picked that up."
    expect bo.open_tab("/finds").count(css(".list button")) == 0
    expect refusal(ann, release_of(sale, "bo", [sofa])).contains("has been picked up")
    ann.send(tick_of(sofa, "bo", is_picked_up: false))
    ann.send(release_of(sale, "bo", [sofa]))
  })
}

test "an older sale's buyer has until moving day, unless they ask out" with scenarios {
  play(() => {
    Cast { ann, bo, sale, sofa, .. } = sofa_for_sale(collect_days: none)
    bo.send(purchase_of(sofa))
    pass_days(3)
    expect ann.send(Server.pickups.of_sale(sale))[0].parcels[0].collect_by == march(5)
    expect refusal(ann, release_of(sale, "bo", [sofa])) == too_soon
    bo.send(request_on(sofa))
    ann.send(release_of(sale, "bo", [sofa]))
  })
}

// ## On the screens

test "the seller confirms a release, and the buyer then sees it as released"
    with scenarios, test_tabs {
  play(() => {
    Cast { ann, bo, cy, sale, sofa } = sofa_for_sale(collect_days: 1)
    bo.send(purchase_of(sofa))
    pass_days(1)
    expect not ann.open_tab("/selling/{sale}?show=pickups").is_visible("Release bo from Sofa")

    pass_days(1)
    tab = ann.open_tab("/selling/{sale}?show=pickups")
    tab.click("Release bo from Sofa")
    tab.click("Cancel")
    expect total_sold(ann, sale) == 100
    tab.click("Release bo from Sofa")
    tab.click("Release for good")
    expect tab.is_visible("$0 in all") and tab.count(css(".buyers")) == 0

    buyer = bo.open_tab("/finds")
    expect buyer.texts(css(".list .badge")) == ["Released"]
    expect buyer.texts(css(".list small"))
      == ["ann released you from this, so there's nothing to pay."]
    expect buyer.count(css(".totals dd")) == 0 and not buyer.is_visible("12 Elm Street")
    buyer.click("Sofa")
    expect buyer.has_text(css(".alert"), "You were released from this")
    expect not buyer.is_visible("Buy it now for $70") and not buyer.is_visible("Make a promise")
    expect cy.open_tab("/items/{sofa}").is_visible("Buy it now for $70")
  })
}

test "one step releases all of a buyer's deals that qualify, and no others"
    with scenarios, test_tabs {
  play(() => {
    Cast { ann, bo, cy, sale, .. } = sofa_for_sale(collect_days: 1)
    for title in ["Lamp", "Desk", "Vase"] { bo.send(purchase_of(list_item(ann, sale, title))) }
    cy.send(purchase_of(list_item(ann, sale, "Rug")))
    pass_days(2)
    bo.send(purchase_of(list_item(ann, sale, "Bed")))
    tab = ann.open_tab("/selling/{sale}?show=pickups")
    tab.click("Desk")
    tab.click("Release all 2 that qualify from bo")
    expect tab.has_text(css("dialog"), "They'll no longer owe you $200")
    tab.click("Release for good")
    expect tab.texts(css(".buyers label")) == ["Rug", "Desk", "Bed"]
    expect bo.open_tab("/finds").texts(css(".list .badge"))
      == ["Picked up", "Yours", "Released", "Released"]
  })
}

test "a deal that comes to qualify while the seller is confirming isn't released"
    with scenarios, test_tabs {
  play(() => {
    Cast { ann, bo, sale, sofa, .. } = sofa_for_sale(collect_days: 1)
    for title in ["Lamp", "Desk"] { bo.send(purchase_of(list_item(ann, sale, title))) }
    pass_days(1)
    bo.send(purchase_of(sofa))
    pass_days(1)
    tab = ann.open_tab("/selling/{sale}?show=pickups")
    tab.click("Release all 2 that qualify from bo")
    pass_days(1)
    expect becomes_true(10s, () => tab.has_text(css(".buyers"), "Release all 3"))
    tab.click("Release for good")
    expect look_at(bo, sofa).outcome == yours(2, 85)
  })
}

test "a hidden item that's released is left unsold, and stays hidden" with scenarios, test_tabs {
  play(() => {
    Cast { ann, bo, cy, sale, sofa } = sofa_for_sale(collect_days: 1)
    bo.send(purchase_of(sofa))
    signed_in("admin").send(hiding_of(sofa))
    pass_days(2)
    ann.send(release_of(sale, "bo", [sofa]))
    expect look_at(ann, sofa).outcome is :unsold and look_at(ann, sofa).is_hidden
    expect ann.open_tab("/items/{sofa}").is_visible("It was left unsold.")
    expect ann.open_tab("/selling/{sale}").is_visible("Not for sale")
    for outsider in [bo, cy] {
      expect refusal(outsider, Server.browsing.item_page(sofa))
        == "That has been taken off the sale."
    }

    expect bo.open_tab("/finds").texts(css(".list .badge")) == ["Released"]
  })
}

// ## Between people, and on a bad day

test "if a release races a tick, just one of them goes through" with scenarios {
  set_time_limit(2m)
  play(() => {
    Cast { ann, bo, sale, sofa, .. } = sofa_for_sale(collect_days: 1)
    bo.send(purchase_of(sofa))
    pass_days(2)
    racing = [release_of(sale, "bo", [sofa]), tick_of(sofa, "bo")]
    replies = simulate(only: [], () => tasks.map_index(2, i => ann.post_call(racing[i])))
    is_released = replies[0].status() == 200
    expect is_released != (replies[1].status() == 200)
    expect look_at(bo, sofa).outcome == if is_released { :for_sale } else { yours(1, 100) }
  })
}

test "if a release races the buyer's taking back their request, just one goes through"
    with scenarios {
  set_time_limit(2m)
  play(() => {
    Cast { ann, bo, sale, sofa, .. } = sofa_for_sale()
    bo.send(purchase_of(sofa))
    bo.send(request_on(sofa))
    racing = [
      ann.new_call(release_of(sale, "bo", [sofa])),
      bo.new_call(request_on(sofa, is_asking: false)),
    ]
    replies = simulate(only: [], () => tasks.map_index(2, i => racing[i].send()))
    is_released = replies[0].status() == 200
    expect is_released != (replies[1].status() == 200)
    expect look_at(bo, sofa).outcome == if is_released { :for_sale } else { yours(1, 100) }
  })
}

test "a deal's mail that's held up until it's released is never sent" with scenarios {
  is_sold_again = each(false, true)
  play(() => {
    Cast { ann, bo, cy, sale, sofa } = sofa_for_sale()
    hold_mail()
    since = checkpoint()
    bo.send(purchase_of(sofa))
    wait(10s)
    set_disabled_by_name(signed_in("admin"), "bo", true)
    ann.send(release_of(sale, "bo", [sofa]))
    if is_sold_again { cy.send(purchase_of(sofa)) }
    let_mail_out_by_restart()
    expect openings_to("bo", since) == ["ann has released you from Sofa."]
    expected: List<Text> = if is_sold_again { ["cy gets Sofa for 100.00 USD."] } else { [] }
    expect openings_to("ann", since) == expected
  })
}
