import tasks
import test_tabs { css, open_tab }
import server/scenarios { anonymous, becomes_true, wait }
import ./browsing { Sold }
import ./main { play }
import ./helpers/accounts { joined, refusal, sign_in_by_form }
import ./helpers/calendar { march, pass_days }
import ./helpers/cast { Cast, sofa_for_sale }
import ./helpers/selling { list_item, move_truck }
import ./helpers/shopping { look_at, new_moving_day, purchase_of, yours }

test "a visitor signs in where they are, and buys at today's price" with scenarios, test_tabs {
  play(() => {
    Cast { bo, cy, sale, sofa, .. } = sofa_for_sale()
    pass_days(1)
    tab = open_tab("/sales/{sale}")
    tab.click("Sofa")
    expect tab.texts(css(".steps .amount")) == ["$85", "$70", "$55", "$50"]
    expect tab.texts(css(".steps .day")) == ["Today", "Wed", "Thu", "Fri"]
    expect tab.attribute(css(".steps li:last-child .bar"), "style") is some(style)
      and style.contains("58px")
    tab.click("Sign in to shop")
    sign_in_by_form(tab, "bo", "a-password")

    tab.click("Buy it now for $85")
    tab.click("Cancel")
    expect look_at(bo, sofa).outcome is :for_sale
    tab.click("Buy it now for $85")
    tab.click("Buy it")
    expect tab.is_visible("It's yours for $85")
    expect look_at(cy, sofa).outcome == :sold(Sold { day: march(2), price: 85 })
    expect open_tab("/").is_visible("Nothing for sale just now")
  })
}

test "nobody buys what has been sold, or what's their own" with scenarios {
  play(() => {
    Cast { ann, bo, cy, sofa, .. } = sofa_for_sale()
    purchase = purchase_of(sofa)
    expect anonymous().send(purchase) fails e and e.kind is :signed_out
    expect refusal(ann, purchase) == "You can't shop at your own sale."
    bo.send(purchase)
    expect refusal(bo, purchase) == "It's already yours."
    expect refusal(cy, purchase) == "Someone else got it first."
    pass_days(9)
    expect look_at(bo, sofa).outcome == yours(1, 100)
  })
}

test "a purchase is refused at any price but today's" with scenarios {
  play(() => {
    Cast { bo, sofa, .. } = sofa_for_sale()
    made_up = Server.buying.buy(Seen.of(Offer { ..look_at(bo, sofa).offer, price: 1 }), march(5))
    from_monday = purchase_of(sofa)
    pass_days(1)
    for call in [made_up, from_monday] { expect refusal(bo, call).contains("has changed") }
  })
}

test "things can be bought on moving day, but not after it" with scenarios {
  play(() => {
    Cast { ann, bo, sale, sofa, .. } = sofa_for_sale()
    lamp = list_item(ann, sale, "Lamp")
    pass_days(4)
    bo.send(purchase_of(sofa))
    pass_days(1)
    expect refusal(bo, purchase_of(lamp)) == "This sale is over."
  })
}

test "only the buyer is told where to pick it up" with scenarios {
  play(() => {
    Cast { bo, cy, sofa, .. } = sofa_for_sale()
    looking = Server.browsing.item_page(sofa)
    expect bo.send(looking).directions is none
    bo.send(purchase_of(sofa))
    expect bo.send(looking).directions == "12 Elm Street"
    expect cy.send(looking).directions is none and anonymous().send(looking).directions is none
  })
}

// ## Between people, and on a bad day

test "five people race to buy, and only the one who's told so has it" with scenarios {
  set_time_limit(2m)
  play(() => {
    Cast { bo, cy, sofa, .. } = sofa_for_sale()
    (shoppers, purchase) = ([bo, cy, joined("di"), joined("ed"), joined("flo")], purchase_of(sofa))
    replies = simulate(only: [], () => tasks.map_index(5, i => shoppers[i].post_call(purchase)))
    expect replies.count(reply => reply.contains("Someone else got it first.")) == 4
    expect replies.count(reply => reply.status() == 200) == 1
    for i, shopper in shoppers {
      expect (look_at(shopper, sofa).outcome == yours(1, 100)) == (replies[i].status() == 200)
    }
  })
}

test "a shopper whose click is overtaken is told what happened" with scenarios, test_tabs {
  play(() => {
    Cast { bo, cy, sofa, .. } = sofa_for_sale()
    tab = cy.open_tab("/items/{sofa}")
    tab.click("Buy it now for $100")
    tab.set_network(:late_request(2s))
    tab.click("Buy it")
    bo.send(purchase_of(sofa))
    expect becomes_true(10s, () => tab.has_text(css("body"), "Someone else got it first."))
    expect becomes_true(10s, () => tab.is_visible("Sold"))
  })
}

test "a buyer whose reply is lost isn't told that they were too late" with scenarios, test_tabs {
  play(() => {
    Cast { bo, sofa, .. } = sofa_for_sale()
    tab = bo.open_tab("/items/{sofa}")
    tab.click("Buy it now for $100")
    tab.set_network(each(:lost_request(1), :lost_reply(1), :repeat(5s)), only: "/_calls/buying/buy")
    tab.click("Buy it")
    wait(20s)
    expect tab.is_visible("It's yours for $100") and not tab.has_text(css("body"), "already")
  })
}

test "a purchase is refused if the truck moves while it's being confirmed, unless it moves back"
    with scenarios, test_tabs {
  moves_back = each(false, true)
  play(() => {
    Cast { ann, bo, sale, sofa, .. } = sofa_for_sale()
    tab = bo.open_tab("/items/{sofa}")
    tab.click("Buy it now for $100")
    expect tab.has_text(css("dialog"), "collect it by Friday, Mar 5")
    move_truck(ann, sale, 1)
    wait(10s)
    if moves_back { move_truck(ann, sale, 5) }
    wait(10s)
    tab.click("Buy it")
    if not moves_back {
      expect look_at(bo, sofa).outcome is :for_sale
      expect tab.has_text(css("body"), new_moving_day)
      tab.click("Buy it now for $100")
      expect tab.has_text(css("dialog"), "collect it by Monday, Mar 1")
      tab.click("Buy it")
    }

    expect look_at(bo, sofa).outcome == yours(1, 100)
  })
}
