import test_tabs { css }
import server/scenarios { checkpoint, wait }
import ./main { play }
import ./helpers/accounts { refusal }
import ./helpers/calendar { pass_days }
import ./helpers/cast { Cast, busy_sale, sofa_for_sale }
import ./helpers/mailbox { letters_to }
import ./helpers/selling { list_item, move_truck, tick_of }
import ./helpers/shopping { purchase_of }

test "the seller sees what each buyer owes, and ticks things off" with scenarios, test_tabs {
  play(() => {
    Cast { ann, sale, .. } = busy_sale()
    tab = ann.open_tab("/selling/{sale}")
    tab.click("Pickups")
    expect tab.texts(css(".buyers a")) == ["bo@example.com", "cy@example.com"]
    expect tab.texts(css(".buyers label")) == ["Mirror", "Desk", "Kettle"]
    expect tab.texts(css(".buyers .number")) == ["$18", "$40", "$7.50"]
    expect tab.texts(css(".buyers .badge")) == ["Owes $18", "Owes $47.50"]

    tab.click("Mirror")
    tab.click("Desk")
    tab.reload()
    expect tab.texts(css(".buyers .badge")) == ["All picked up", "Owes $7.50"]
    tab.click("Desk")
    expect tab.is_visible("Owes $47.50")
  })
}

test "only the seller sees the buyers or ticks anything off, and only what's sold" with scenarios {
  play(() => {
    Cast { ann, bo, sale, sofa, .. } = sofa_for_sale()
    expect refusal(ann, tick_of(sofa, "bo")) == "Nobody has bought that."
    bo.send(purchase_of(sofa))
    expect refusal(bo, tick_of(sofa, "bo")) == "You have no such item."
    expect refusal(bo, Server.pickups.of_sale(sale)) == "You have no such sale."
  })
}

// ## The collect-by day

test "a buyer sees the collect-by day before they buy, and then in their mail and finds"
    with scenarios, test_tabs {
  play(() => {
    Cast { bo, sofa, .. } = sofa_for_sale(collect_days: 1)
    (tab, since) = (bo.open_tab("/items/{sofa}"), checkpoint())
    expect tab.is_visible("Whoever buys it today has to collect it by Tuesday, Mar 2.")
    tab.click("Buy it now for $100")
    expect tab.has_text(css("dialog"), "collect it by Tuesday, Mar 2.")
    tab.click("Buy it")
    expect tab.is_visible("Collect it by Tuesday, Mar 2.")
    wait(10s)
    expect letters_to("bo", since)[0][1] == "Collect it by Tuesday, March 2."
    pass_days(2)
    expect bo.open_tab("/finds").is_visible("Collect by Tuesday, Mar 2")
  })
}

test "a promise's collect-by day counts from the day that it would win" with scenarios, test_tabs {
  (figure, deadline) = each(("80", "Thursday, Mar 4"), ("50", "Friday, Mar 5"))
  play(() => {
    Cast { bo, sofa, .. } = sofa_for_sale(collect_days: 1)
    tab = bo.open_tab("/items/{sofa}")
    tab.type("I'll buy it when it falls to", figure)
    expect tab.has_text(css("form"), "You'd have to collect it by {deadline}.")
    tab.click("Make a promise")
    expect tab.has_text(css("dialog"), "collect it by {deadline},")
  })
}

test "a collect-by day is never after the current moving day" with scenarios, test_tabs {
  play(() => {
    Cast { ann, bo, sale, sofa, .. } = sofa_for_sale(collect_days: 1)
    pass_days(3)
    bo.send(purchase_of(sofa))
    for (moving_day, deadline) in [(4, "Thursday, Mar 4"), (9, "Friday, Mar 5")] {
      move_truck(ann, sale, moving_day)
      expect bo.open_tab("/finds").is_visible("Collect by {deadline}")
      expect ann.open_tab("/selling/{sale}?show=pickups").is_visible("Collect by {deadline}")
    }
  })
}

test "the pickup list puts overdue buyers first" with scenarios, test_tabs {
  play(() => {
    Cast { ann, bo, cy, sale, sofa } = sofa_for_sale(collect_days: 1)
    cy.send(purchase_of(sofa))
    pass_days(1)
    bo.send(purchase_of(list_item(ann, sale, "Lamp")))
    tab = ann.open_tab("/selling/{sale}?show=pickups")
    expect tab.texts(css(".buyers h3")) == ["bo", "cy"] and not tab.is_visible("Overdue")

    pass_days(1)
    tab.reload()
    expect tab.texts(css(".buyers h3")) == ["cy", "bo"]
    expect tab.texts(css(".buyers .terms"))
      == ["Overdue · Collect by Tuesday, Mar 2", "Collect by Wednesday, Mar 3"]
    tab.click("Sofa")
    expect tab.texts(css(".buyers h3")) == ["bo", "cy"] and not tab.is_visible("Overdue")
  })
}

test "on a phone, the pickup list starts in the top half of the screen" with scenarios, test_tabs {
  play(() => {
    Cast { ann, sale, .. } = busy_sale()
    tab = ann.open_tab("/selling/{sale}")
    tab.resize(390, 800)
    tabs_at = tab.bounding_box("Pickups").y
    tab.click("Pickups")
    expect tab.bounding_box(css(".buyers")).y < 400 and tab.bounding_box("Pickups").y == tabs_at
  })
}
