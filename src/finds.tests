import test_tabs { css }
import server/scenarios
import ./main { play }
import ./helpers/accounts { joined }
import ./helpers/calendar { pass_days }
import ./helpers/cast { Cast, busy_sale, sofa_for_sale }
import ./helpers/selling { list_item, start_sale, take_down_of, tick_of }
import ./helpers/shopping { promise_on, purchase_of }

test "a shopper sees what's theirs, what's waiting and what they missed" with scenarios, test_tabs {
  play(() => {
    Cast { ann, bo, sale, .. } = busy_sale()
    vase = list_item(ann, sale, "Vase")
    bo.send(promise_on(vase, 70))
    ann.send(take_down_of(vase))

    tab = bo.open_tab("/finds")
    expect tab.texts(css(".list a")) == ["Mirror", "Sofa", "Desk"]
    expect tab.texts(css(".list .badge")) == ["Yours", "Promised at $80", "Missed", "Missed"]
    expect tab.texts(css(".list small")) == [
      "It's yours, bought for $18 today",
      "Your promise comes due tomorrow, at $70, unless someone gets it first.",
      "Went for $40 yesterday",
      "It was taken off the sale",
    ]
    expect tab.texts(css(".totals dd")) == ["$18", "$70"] and tab.is_visible("12 Elm Street")

    tab.click("Withdraw my promise on Sofa")
    tab.click("Withdraw it")
    expect tab.texts(css(".totals dd")) == ["$18"] and not tab.is_visible("Sofa")
  })
}

test "what's been picked up is no longer owed, and only its buyer is told"
    with scenarios, test_tabs {
  play(() => {
    Cast { ann, bo, cy, .. } = busy_sale()
    expect cy.open_tab("/finds").texts(css(".totals dd")) == ["$47.50", "$55"]
    desk = copy cy.send(Server.finds.mine())[0].finds[1].item.offer.id
    ann.send(tick_of(desk, "cy"))
    expect cy.open_tab("/finds").texts(css(".totals dd")) == ["$7.50", "$55"]
    expect not bo.send(Server.finds.mine())[0].finds.any(find => find.is_picked_up)
  })
}

test "someone who promises and then buys has the item once, at the price they bought it"
    with scenarios, test_tabs {
  play(() => {
    Cast { bo, sofa, .. } = sofa_for_sale()
    bo.send(promise_on(sofa, 70))
    expect bo.send(Server.finds.mine())[0].directions is none
    bo.send(purchase_of(sofa))
    pass_days(3)
    expect bo.open_tab("/finds").texts(css(".totals dd")) == ["$100"]
  })
}

test "the sale whose truck comes next is first, and those that are over are last"
    with scenarios, test_tabs {
  play(() => {
    (ann, bo) = (joined("ann"), joined("bo"))
    expect bo.open_tab("/finds").is_visible("See the sales")
    for day in [1, 9, 2, 3] {
      bo.send(purchase_of(list_item(ann, start_sale(ann, "March {day}", day), "Box")))
    }

    pass_days(2)
    expect bo.open_tab("/finds").texts(css("main h2"))
      == ["March 3", "March 9", "March 2", "March 1"]
  })
}

test "no screen tells the person who got an item what it tells one who missed it"
    with scenarios, test_tabs {
  (is_promised, screen) = (each(false, true), each(0..3))
  play(() => {
    Cast { bo, cy, sale, sofa, .. } = sofa_for_sale()
    cy.send(promise_on(sofa, 55))
    if is_promised { bo.send(promise_on(sofa, 85)) }
    pass_days(1)
    if not is_promised { bo.send(purchase_of(sofa)) }
    addresses: List<Text> = ["/finds", "/sales/{sale}", "/items/{sofa}"]
    for (shopper, has_it) in [(bo, true), (cy, false)] {
      tab = shopper.open_tab(addresses[screen])
      expect tab.has_text(css("main"), "It's yours") == has_it
      expect tab.has_text(css("main"), "Went for $85 today") != has_it
    }
  })
}
