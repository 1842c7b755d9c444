import tasks
import test_tabs
import server/scenarios { checkpoint, wait }
import ./finds
import ./main { play }
import ./sales { SaleDetails }
import ./helpers/accounts { joined, set_disabled_by_name, signed_in }
import ./helpers/calendar { march, pass_days }
import ./helpers/cast { Cast, sofa_for_sale }
import ./helpers/mailbox { hold_mail, let_mail_out, let_mail_out_by_restart, letters_to }
import ./helpers/selling { change_sale, hiding_of, list_item, move_truck, release_of, tick_of }
import ./helpers/shopping { look_at, promise_on, purchase_of, request_on, standing_by_on, yours }

// Bo has bought the lamp and the desk, Di has picked up the vase, and Cy promises 55 for the sofa.
fn sale_with_commitments() -> Cast {
  cast = sofa_for_sale()
  Cast { ann, bo, cy, sale, sofa } = cast
  for title in ["Lamp", "Desk"] { bo.send(purchase_of(list_item(ann, sale, title))) }
  vase = list_item(ann, sale, "Vase")
  joined("di").send(purchase_of(vase))
  ann.send(tick_of(vase, "di"))
  cy.send(promise_on(sofa, 55))
  wait(10s)
  cast
}

const to_wednesday: Text = "The truck for Ann's sale now comes on Wednesday, March 3."
const to_thursday: Text = "The truck for Ann's sale now comes on Thursday, March 4."
const to_friday: Text = "The truck for Ann's sale now comes on Friday, March 5."

const cut_off: Text =
  "Your promise on Sofa is cut off, since the truck now comes before it gets that low."

const revived: Text = "Your promise on Sofa now comes due on Thursday, March 4, at 55.00 USD, unless someone gets it first."
const new_address: Text = "The pickup address or times for Ann's sale have changed."
const finds_link: Text = "See your finds: https://app.example/finds"
const address_link: Text = "See where to pick your things up: https://app.example/finds"

test "a new moving day is mailed, with each promise that it cuts off or revives" with scenarios {
  play(() => {
    Cast { ann, cy, sale, sofa, .. } = sale_with_commitments()
    monday = checkpoint()
    move_truck(ann, sale, 3)
    wait(10s)
    expect letters_to("bo", monday) == [[to_wednesday, finds_link]]
    expect letters_to("cy", monday) == [[to_wednesday, cut_off, finds_link]]
    expect monday.outgoing_calls("MAIL").size == 2

    pass_days(1)
    tuesday = checkpoint()
    move_truck(ann, sale, 5)
    wait(10s)
    expect letters_to("bo", tuesday) == [[to_friday, finds_link]]
    expect letters_to("cy", tuesday) == [[to_friday, revived, finds_link]]
    expect tuesday.outgoing_calls("MAIL").size == 2

    pass_days(2)
    expect look_at(cy, sofa).outcome == yours(4, 55)
  })
}

test "a new address is mailed only to buyers, and a new name to nobody" with scenarios, test_tabs {
  play(() => {
    Cast { ann, bo, sale, .. } = sale_with_commitments()
    first = checkpoint()
    for title in ["Off to Oslo", "Ann's sale"] {
      change_sale(ann, sale, it => SaleDetails {
        ..it,
        title,
        neighborhood: title,
        description: title,
      })
    }

    wait(10s)
    expect first.outgoing_calls("MAIL").is_empty()

    change_sale(ann, sale, it => SaleDetails { ..it, directions: "9 Oak Lane" })
    wait(10s)
    expect letters_to("bo", first) == [[new_address, address_link]]
    expect first.outgoing_calls("MAIL").size == 1
    expect bo.open_tab("/finds").is_visible("9 Oak Lane")

    second = checkpoint()
    change_sale(ann, sale, it => SaleDetails {
      ..it,
      directions: "3 Ash Road",
      moving_day: march(4),
    })

    wait(10s)
    expect letters_to("bo", second) == [[to_thursday, new_address, address_link]]
    expect letters_to("cy", second) == [[to_thursday, finds_link]]
    expect second.outgoing_calls("MAIL").size == 2
  })
}

test "a mail that's held up outlasts a restart, and says if the day has changed again"
    with scenarios {
  play(() => {
    Cast { ann, sale, .. } = sale_with_commitments()
    hold_mail()
    since = checkpoint()
    for day in [3, 5] { move_truck(ann, sale, day) }
    wait(10s)
    let_mail_out_by_restart()
    warning: Text =
      "This mail was held up, and the truck has since moved again, to Friday, March 5."
    expect letters_to("cy", since).sorted()
      == [[to_friday, revived, finds_link], [warning, to_wednesday, cut_off, finds_link]]
  })
}

test "a save whose reply is lost is mailed once" with scenarios, test_tabs {
  play(() => {
    Cast { ann, sale, .. } = sale_with_commitments()
    (tab, since) = (ann.open_tab("/selling/{sale}/edit"), checkpoint())
    tab.type("Moving day", "2027-03-04")
    tab.set_network(each(:lost_reply(1), :repeat(5s)), only: "/_calls/sales/change")
    tab.click("Save")
    wait(20s)
    expect letters_to("bo", since) == [[to_thursday, finds_link]]
  })
}

test "whoever commits as the truck is moved is mailed, if they were first" with scenarios {
  set_time_limit(2m)
  play(() => {
    Cast { ann, cy, sale, sofa, .. } = sofa_for_sale()
    (promise, since) = (promise_on(sofa, 55), checkpoint())
    _ = simulate(only: [], () => tasks.map_index(2, i => {
      if i == 0 { move_truck(ann, sale, 3) } else { _ = cy.post_call(promise) }
    }))

    wait(10s)
    expected: List<List<Text>> = if look_at(cy, sofa).my_figure is none {
      []
    } else {
      [[to_wednesday, cut_off, finds_link]]
    }

    expect letters_to("cy", since) == expected
  })
}

// ## Standing by

const for_sofa: Text = "You're standing by for Sofa."
const can_stop: Text = "If that no longer suits you, you can stop standing by in your finds."

test "someone who stands by is mailed a new moving day, but not a new address" with scenarios {
  play(() => {
    Cast { ann, bo, cy, sale, sofa } = sofa_for_sale(collect_days: 1)
    for shopper in [bo, joined("di")] { shopper.send(promise_on(sofa, 55)) }
    cy.send(purchase_of(sofa))
    bo.send(standing_by_on(sofa, 55))
    wait(10s)

    first = checkpoint()
    change_sale(ann, sale, it => SaleDetails { ..it, directions: "9 Oak Lane" })
    wait(10s)
    expect letters_to("cy", first).size == 1 and first.outgoing_calls("MAIL").size == 1

    (second, stopping) = (checkpoint(), standing_by_on(sofa, 55, is_standing_by: false))
    move_truck(ann, sale, 31)
    wait(10s)
    later: Text = "The truck for Ann's sale now comes on Wednesday, March 31."
    expect letters_to("bo", second) == [[later, for_sofa, can_stop, finds_link]]
    expect letters_to("di", second).is_empty()

    bo.send(stopping)
    pass_days(25)
    ann.send(release_of(sale, "cy", [sofa]))
    expect look_at(bo, sofa).outcome is :for_sale and look_at(bo, sofa).offer.price == 50
  })
}

test "once a sale is over, a new address is still mailed, and only to its buyer" with scenarios {
  play(() => {
    Cast { ann, bo, cy, sale, sofa } = sofa_for_sale()
    cy.send(promise_on(sofa, 55))
    bo.send(purchase_of(sofa))
    cy.send(standing_by_on(sofa, 55))
    pass_days(5)
    wait(10s)

    since = checkpoint()
    change_sale(ann, sale, it => SaleDetails { ..it, directions: "9 Oak Lane" })
    wait(10s)
    expect letters_to("bo", since) == [[new_address, address_link]]
    expect since.outgoing_calls("MAIL").size == 1
    expect bo.send(Server.finds.mine())[0].directions == "9 Oak Lane"
  })
}

type Fate = untouched | ticked_off | hidden

test "one mail has all that a shopper stands by for or has promised, as their finds show it"
    with scenarios {
  fate = each(Fate.untouched, :ticked_off, :hidden)
  play(() => {
    Cast { ann, bo, cy, sale, sofa } = sofa_for_sale()
    for id in [sofa, list_item(ann, sale, "Lamp")] { bo.send(promise_on(id, 55)) }
    cy.send(purchase_of(sofa))
    bo.send(standing_by_on(sofa, 55))
    if fate is :ticked_off { ann.send(tick_of(sofa, "cy")) }
    if fate is :hidden { signed_in("admin").send(hiding_of(sofa)) }

    since = checkpoint()
    move_truck(ann, sale, 3)
    wait(10s)
    of_sofa: List<Text> = if fate is :hidden { [] } else { [for_sofa, can_stop] }
    expect letters_to("bo", since)
      == [[to_wednesday, cut_off.replace("Sofa", "Lamp")] + of_sofa + [finds_link]]
  })
}

type Meanwhile = stopped | hidden | disabled | sale_ended | waiting_again | won

test "a mail that's held up leaves out what its reader no longer stands by for" with scenarios {
  set_time_limit(2m)
  meanwhile = each(Meanwhile.stopped, :hidden, :disabled, :sale_ended, :waiting_again, :won)
  has_lamp = each(false, true)
  play(() => {
    Cast { ann, bo, cy, sale, sofa } = sofa_for_sale()
    for id in if has_lamp { [sofa, list_item(ann, sale, "Lamp")].list() } else { [sofa].list() } {
      bo.send(promise_on(id, 85))
      cy.send(purchase_of(id))
      bo.send(standing_by_on(id, 85))
    }

    wait(10s)
    hold_mail()
    since = checkpoint()
    move_truck(ann, sale, 2)
    match meanwhile {
      :stopped => bo.send(standing_by_on(sofa, 85, is_standing_by: false))
      :hidden => signed_in("admin").send(hiding_of(sofa))
      :disabled => set_disabled_by_name(signed_in("admin"), "bo", true)
      :sale_ended => pass_days(2)
      :waiting_again | :won => {
        if meanwhile is :won { pass_days(1) }
        cy.send(request_on(sofa))
        ann.send(release_of(sale, "cy", [sofa]))
      }
    }

    let_mail_out_by_restart()
    to_tuesday: Text = "The truck for Ann's sale now comes on Tuesday, March 2."
    expected: List<List<Text>> = match meanwhile {
      :disabled | :sale_ended => []
      _ if has_lamp => [[to_tuesday, "You're standing by for Lamp.", can_stop, finds_link]]
      :stopped | :hidden => []
      :waiting_again | :won => [[to_tuesday, finds_link]]
    }

    expect letters_to("bo", since).filter(it => it[0] == to_tuesday) == expected
  })
}

test "someone with a promise waiting is still told of the day once they've stopped standing by"
    with scenarios {
  play(() => {
    Cast { ann, bo, cy, sale, sofa } = sofa_for_sale()
    for id in [sofa, list_item(ann, sale, "Lamp")] { bo.send(promise_on(id, 55)) }
    cy.send(purchase_of(sofa))
    bo.send(standing_by_on(sofa, 55))
    hold_mail()
    since = checkpoint()
    move_truck(ann, sale, 4)
    bo.send(standing_by_on(sofa, 55, is_standing_by: false))
    let_mail_out()
    expect letters_to("bo", since) == [[to_thursday, finds_link]]
  })
}
