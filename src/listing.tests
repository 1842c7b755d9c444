import tasks
import test_tabs { css }
import server/scenarios
import ./main { play }
import ./helpers/accounts { invited, joined, refusal }
import ./helpers/calendar { pass_days }
import ./helpers/cast { Cast, sofa_for_sale }
import ./helpers/selling { list_item, renaming_of, start_sale, take_down_of }
import ./helpers/shopping { look_at, promise_on, purchase_of }

// From Monday to Friday it costs 100, 85, 70, 55 and 50.
fn usual_listing(title: Str) -> Listing {
  Listing { details: ItemDetails { title, description: "" }, start: 100, drop: 15, lowest: 50 }
}

test "a seller sees each day's price as they list an item" with scenarios, test_tabs {
  play(() => {
    ann = joined("ann")
    sale = start_sale(ann)
    tab = ann.open_tab("/selling/{sale}/add")
    tab.type("What is it?", "Sofa")
    tab.type("Price today", "100")
    tab.type("Daily drop", "12.50")
    tab.type("Lowest price", "101")
    tab.click("List it")
    expect tab.is_visible("The lowest price can't be above today's.")

    tab.type("Lowest price", "20")
    expect tab.texts(css(".steps .amount")) == ["$100", "$87.50", "$75", "$62.50", "$50"]
    expect tab.has_text(css("form"), "It only gets down to $50 before the truck comes.")
    tab.click("Drop it by $20 a day")
    expect tab.texts(css(".steps .amount")) == ["$100", "$80", "$60", "$40", "$20"]
    tab.click("List it")
    expect ann.send(Server.browsing.sale_page(sale)).items[0].offer.schedule.drop == 20
  })
}

test "only its seller lists in a sale, and only until it's over" with scenarios {
  play(() => {
    (ann, bo) = (joined("ann"), joined("bo"))
    adding = Server.listing.add(start_sale(ann), usual_listing("Sofa"))
    expect refusal(bo, adding) == "You have no such sale."
    pass_days(4)
    expect refusal(ann, adding) == ""
    pass_days(1)
    expect refusal(ann, adding) == "This sale is over. Start another to list more."
  })
}

test "a sale holds 300 items, and no more" with scenarios {
  set_time_limit(2m)
  play(() => {
    ann = joined("ann")
    sale = start_sale(ann)
    for number in 1..=300 { _ = list_item(ann, sale, "Box {number}") }
    expect refusal(ann, Server.listing.add(sale, usual_listing("Sofa"))).contains("up to 300 items")
    expect ann.send(Server.browsing.sale_page(sale)).items.size == 300
  })
}

test "a new lowest price carries on from today's price" with scenarios, test_tabs {
  play(() => {
    Cast { ann, sofa, .. } = sofa_for_sale()
    pass_days(2)
    tab = ann.open_tab("/items/{sofa}")
    tab.click("Edit or reprice")
    tab.type("Lowest price", "0")
    tab.click("Save")
    expect tab.address() == "/items/{sofa}"
    expect tab.texts(css(".steps .amount")) == ["$70", "$55", "$40"]
  })
}

test "an item can't be changed by a shopper, or once it's promised" with scenarios, test_tabs {
  play(() => {
    Cast { ann, bo, sofa, .. } = sofa_for_sale()
    switch = renaming_of(ann, sofa, "Cushion")
    expect refusal(bo, switch) == "You have no such item."
    bo.send(promise_on(sofa, 80))
    expect refusal(ann, switch) == "Someone has promised to buy it, so it can't be changed."
    tab = ann.open_tab("/items/{sofa}")
    expect tab.has_text(css(".alert"), "$70 on Wednesday") and not tab.is_visible("Edit or reprice")
    pass_days(2)
    expect refusal(ann, switch) == "It's no longer for sale, so it can't be changed."
  })
}

test "nobody buys or promises an item that has changed since they saw it" with scenarios {
  play(() => {
    Cast { ann, bo, sofa, .. } = sofa_for_sale()
    stale_calls = [purchase_of(sofa), promise_on(sofa, 70)]
    _ = ann.send(renaming_of(ann, sofa, "Cushion"))
    for call in stale_calls {
      expect refusal(bo, call).contains("has changed since you saw it")
    }
  })
}

test "if an edit races a promise or a purchase, just one of them goes through" with scenarios {
  set_time_limit(2m)
  play(() => {
    Cast { ann, bo, sofa, .. } = sofa_for_sale()
    switch = renaming_of(ann, sofa, "Cushion")
    shopping = if each(true, false) { promise_on(sofa, 70) } else { purchase_of(sofa) }
    replies = simulate(only: [], () => tasks.map_index(2, i => if i == 0 {
      ann.post_call(switch)
    } else {
      bo.post_call(shopping)
    }))

    (is_edited, is_accepted) = (replies[0].status() == 200, replies[1].status() == 200)
    expect is_edited != is_accepted
    pass_days(2)
    seen = look_at(bo, sofa)
    expect seen.offer.details.title == if is_edited { "Cushion" } else { "Sofa" }
    expect (seen.outcome is :yours(_)) == is_accepted
  })
}

test "the seller or staff take an item down, and then nobody gets it" with scenarios, test_tabs {
  play(() => {
    Cast { ann, bo, cy, sofa, .. } = sofa_for_sale()
    bo.send(promise_on(sofa, 85))
    purchase = purchase_of(sofa)
    remover = if each(true, false) { ann } else { invited("di", :staff).0 }
    tab = remover.open_tab("/items/{sofa}")
    tab.click("Take down")
    tab.click("Take it down")
    expect tab.is_visible("Nothing has been listed yet.")
    pass_days(1)
    expect refusal(cy, purchase) == "It has been taken off the sale."
    expect refusal(bo, Server.browsing.item_page(sofa)) == "That has been taken off the sale."
  })
}

test "a shopper can't take an item down, and nor can its seller once a promise is due"
    with scenarios {
  play(() => {
    Cast { ann, bo, sofa, .. } = sofa_for_sale()
    bo.send(promise_on(sofa, 85))
    expect refusal(bo, take_down_of(sofa)) == "Only its seller can take it down."
    pass_days(1)
    expect refusal(ann, take_down_of(sofa)) == "It's no longer for sale, so it can't be taken down."
  })
}

test "staff can't take an item down under a name that they didn't see" with scenarios {
  play(() => {
    Cast { ann, bo, sofa, .. } = sofa_for_sale()
    ((clerk, _), stale) = (invited("clerk", :staff), take_down_of(sofa))
    _ = ann.send(renaming_of(ann, sofa, "Green couch"))
    expect clerk.send(stale) fails e and e.code == "changed_elsewhere"
    expect look_at(bo, sofa).outcome is :for_sale

    clerk.send(take_down_of(sofa))
    expect refusal(bo, Server.browsing.item_page(sofa)) == "That has been taken off the sale."
  })
}
