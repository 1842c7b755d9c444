import tasks
import test_tabs { css }
import server/scenarios { anonymous, becomes_true, kill, move_clock, start, wait }
import ./main { play }
import ./overview
import ./helpers/accounts { joined, refusal }
import ./helpers/calendar { pass_days }
import ./helpers/cast { Cast, sofa_for_sale }
import ./helpers/selling { list_item, move_truck, start_sale }
import ./helpers/shopping { look_at, new_moving_day, promise_on, purchase_of, withdrawal_of, yours }

test "a shopper types a figure, and wins at the price on the day it's reached"
    with scenarios, test_tabs {
  play(() => {
    Cast { bo, sofa, .. } = sofa_for_sale()
    tab = bo.open_tab("/items/{sofa}")
    tab.type("I'll buy it when it falls to", "80")
    expect tab.is_visible("That's reached on Wednesday, when you'd pay $70.")
    tab.click("Make a promise")
    expect tab.is_visible("Promise to pay $70 on Wednesday?")
    tab.click("Promise")
    expect tab.is_visible("You've promised to buy it at $80")
    expect tab.texts(css(".steps [aria-pressed=true] .day")) == ["Wed"]

    pass_days(3)
    expect becomes_true(10s, () => tab.is_visible("It's yours for $70"))
    expect tab.is_visible("12 Elm Street") and not tab.is_visible("Withdraw my promise on Sofa")
  })
}

test "a shopper picks a day's price, and then withdraws" with scenarios, test_tabs {
  play(() => {
    Cast { bo, sale, sofa, .. } = sofa_for_sale()
    tab = bo.open_tab("/items/{sofa}")
    tab.click("$55 on Thursday")
    tab.click("Make a promise")
    tab.click("Promise")
    expect bo.open_tab("/sales/{sale}").is_visible("You promised $55")
    tab.click("Withdraw my promise on Sofa")
    tab.click("Withdraw it")
    pass_days(4)
    expect look_at(bo, sofa).outcome is :for_sale and look_at(bo, sofa).my_figure is none
  })
}

test "a figure that's out of range is refused at its field, with no question"
    with scenarios, test_tabs {
  (figure, reason) = each(("100", "It's already down to that"), ("49", "It won't get that low"))
  play(() => {
    Cast { bo, sofa, .. } = sofa_for_sale()
    tab = bo.open_tab("/items/{sofa}")
    tab.type("I'll buy it when it falls to", figure)
    tab.click("Make a promise")
    expect tab.has_text(css(".figure-row"), reason) and not tab.is_visible("Promise")
  })
}

test "nobody buys, promises or withdraws once a promise has come due" with scenarios {
  play(() => {
    Cast { bo, cy, sofa, .. } = sofa_for_sale()
    cy.send(promise_on(sofa, 55))
    bo.send(promise_on(sofa, 85))
    pass_days(1)
    expect refusal(bo, withdrawal_of(sofa, 85))
      == "Your promise has come due, so it can't be withdrawn."
    for call in [purchase_of(sofa), promise_on(sofa, 70), withdrawal_of(sofa, 55)] {
      expect refusal(cy, call) == "Someone else got it first."
    }

    pass_days(9)
    expect look_at(bo, sofa).outcome == yours(2, 85)
  })
}

test "a purchase beats a promise that's still waiting" with scenarios {
  play(() => {
    Cast { bo, cy, sofa, .. } = sofa_for_sale()
    bo.send(promise_on(sofa, 70))
    pass_days(1)
    cy.send(purchase_of(sofa))
    pass_days(1)
    expect look_at(cy, sofa).outcome == yours(2, 85)
  })
}

test "a tie goes to whoever promised first, unless they withdrew and promised again"
    with scenarios {
  play(() => {
    Cast { bo, cy, sofa, .. } = sofa_for_sale()
    bo.send(promise_on(sofa, 70))
    cy.send(promise_on(sofa, 84))
    starts_over = each(false, true)
    if starts_over {
      bo.send(withdrawal_of(sofa, 70))
      bo.send(promise_on(sofa, 70))
    }

    pass_days(2)
    expect look_at(if starts_over { cy } else { bo }, sofa).outcome == yours(3, 70)
  })
}

test "a promise has to be a shopper's only one, for a figure that's still to come" with scenarios {
  play(() => {
    Cast { ann, bo, sofa, .. } = sofa_for_sale()
    pass_days(1)
    expect refusal(bo, promise_on(sofa, 85)) == "It's already down to that, so you can buy it now."
    expect refusal(bo, promise_on(sofa, 49.99)) == "It won't get that low before the truck comes."
    expect refusal(ann, promise_on(sofa, 70)) == "You can't shop at your own sale."
    expect anonymous().send(promise_on(sofa, 70)) fails e and e.kind is :signed_out
    bo.send(promise_on(sofa, 50))
    expect refusal(bo, promise_on(sofa, 70)).contains("You already have a promise")
  })
}

test "a shopper withdraws only their own promise, as they last saw it" with scenarios {
  play(() => {
    Cast { bo, cy, sofa, .. } = sofa_for_sale()
    bo.send(promise_on(sofa, 70))
    expect refusal(cy, withdrawal_of(sofa, 70)) == "You have no promise on that."
    expect bo.send(withdrawal_of(sofa, 55)) fails e and e.code == "changed_elsewhere"
    expect look_at(bo, sofa).my_figure == 70
  })
}

test "an earlier truck cuts a promise off, unless it's put back in time" with scenarios, test_tabs {
  play(() => {
    Cast { ann, bo, sale, sofa, .. } = sofa_for_sale()
    bo.send(promise_on(sofa, 55))
    move_truck(ann, sale, 3)
    expect bo.open_tab("/items/{sofa}").is_visible("The truck now comes before it gets that low.")
    is_put_back = each(false, true)
    if is_put_back { move_truck(ann, sale, 4) }
    pass_days(5)
    expect look_at(bo, sofa).outcome == if is_put_back { yours(4, 55) } else { :unsold }
  })
}

// ## Between people, and on a bad day

test "a withdrawal that's sent before midnight but arrives after it is too late"
    with scenarios, test_tabs {
  play(() => {
    Cast { bo, sofa, .. } = sofa_for_sale()
    bo.send(promise_on(sofa, 85))
    move_clock(15h - 15s)
    tab = bo.open_tab("/items/{sofa}")
    tab.click("Withdraw my promise on Sofa")
    tab.set_network(:late_request(2s))
    tab.click("Withdraw it")
    move_clock(15s)
    expect becomes_true(10s, () => tab.has_text(css("body"), "Your promise has come due"))
    expect look_at(bo, sofa).outcome == yours(2, 85)
  })
}

// A truck that comes today leaves no price to wait for, but the form stays until he has answered.
test "a promise is refused if the truck moves while it's being confirmed"
    with scenarios, test_tabs {
  day = each(2, 1)
  play(() => {
    Cast { ann, bo, sale, sofa, .. } = sofa_for_sale()
    tab = bo.open_tab("/items/{sofa}")
    tab.type("I'll buy it when it falls to", "85")
    tab.click("Make a promise")
    expect tab.has_text(css("dialog"), "collect it by Friday, Mar 5")
    move_truck(ann, sale, day)
    wait(10s)
    tab.click("Promise")
    expect look_at(bo, sofa).my_figure is none
    expect tab.has_text(css("body"), new_moving_day)
  })
}

test "a page that hasn't heard of a later truck makes no promise without asking"
    with scenarios, test_tabs {
  play(() => {
    Cast { ann, bo, sale, sofa, .. } = sofa_for_sale()
    move_truck(ann, sale, 2)
    tab = bo.open_tab("/items/{sofa}")
    tab.type("I'll buy it when it falls to", "55")
    move_truck(ann, sale, 5)
    expect tab.has_text(css("main"), "The truck comes tomorrow")
    tab.click("Make a promise")
    expect look_at(bo, sofa).my_figure is none
    expect tab.has_text(css("body"), new_moving_day)

    expect becomes_true(1m, () => tab.has_text(css("main"), "The truck comes on Friday"))
    tab.click("Make a promise")
    expect tab.is_visible("Promise to pay $55 on Thursday?")
    tab.click("Promise")
    expect look_at(bo, sofa).my_figure == 55
  })
}

test "a promise comes due at midnight where the sale is" with scenarios {
  play(() => {
    Cast { ann, bo, .. } = sofa_for_sale()
    futon = list_item(ann, start_sale(ann, zone_name: "Asia/Tokyo"), "Futon")
    bo.send(promise_on(futon, 85))
    move_clock(6h - 1m)
    expect look_at(bo, futon).outcome is :for_sale
    move_clock(1m)
    expect look_at(bo, futon).outcome == yours(2, 85)
  })
}

test "a win stands if the server's clock is then set back past midnight" with scenarios {
  play(() => {
    Cast { bo, cy, sofa, .. } = sofa_for_sale()
    bo.send(promise_on(sofa, 85))
    move_clock(15h)
    wait(5s)

    restarts = each(false, true)
    if restarts { kill() }
    move_clock(-5m)
    if restarts { start([]) }
    expect refusal(cy, purchase_of(sofa)) == "Someone else got it first."
    expect refusal(bo, withdrawal_of(sofa, 85)).contains("Your promise has come due")
    expect look_at(bo, sofa).outcome == yours(2, 85)
  })
}

test "promises that are made at once are all kept, and just one wins" with scenarios {
  set_time_limit(2m)
  play(() => {
    Cast { bo, cy, sofa, .. } = sofa_for_sale()
    (shoppers, promise) = ([bo, cy, joined("di")], promise_on(sofa, 85))
    _ = simulate(only: [], () => tasks.map_index(3, i => shoppers[i].post_call(promise)))
    pass_days(1)
    seen = shoppers.map(shopper => look_at(shopper, sofa))
    expect seen.all(item => item.my_figure == 85)
    expect seen.count(item => item.outcome == yours(2, 85)) == 1
  })
}

test "a promise is saved once, even if the server crashes or its disk fails" with scenarios {
  set_time_limit(5m)
  play(() => {
    Cast { ann, bo, sale, sofa, .. } = sofa_for_sale()
    (same_call, promise) = (bo.with_header("idempotency-key", "sofa"), promise_on(sofa, 85))
    _ = simulate(() => same_call.post_call(promise))
    same_call.send(promise)
    expect ann.send(Server.overview.of_sale(sale)).lines[0].promises == 1
  })
}
