import test_tabs
import server/scenarios { checkpoint, wait }
import ./browsing
import ./main { play }
import ./pickups
import ./sales { SaleDetails }
import ./helpers/accounts { invited, joined, refusal, set_disabled_by_name, signed_in }
import ./helpers/calendar { march, pass_days, thursday }
import ./helpers/cast { Cast, sofa_for_sale }
import ./helpers/mailbox {
  answer_as_slow_relay, hold_mail, let_mail_out, let_mail_out_by_restart, letters_to, openings_to,
  subjects_to, use_slow_relay,
}
import ./helpers/selling {
  change_sale, hiding_of, list_item, move_truck, release_of, tick_of, total_sold,
}
import ./helpers/shopping { promise_on, purchase_of, request_on }

const nothing_to_pay: Text = "There's nothing to collect or pay for what's been released. See your finds: https://app.example/finds"
const released_from_sofa: List<Text> = ["ann has released you from Sofa.", nothing_to_pay]

const sofa_is_back: Text =
  "Sofa is back on sale, at 70.00 USD on Wednesday, March 3. Your promise of 55.00 USD has ended."

// It's Wednesday. Bo promised for the sofa and then bought it, Cy missed it, and their mail has
// gone.
fn overdue_sofa() -> Cast {
  cast = sofa_for_sale(collect_days: 1)
  for shopper in [cast.bo, cast.cy] { shopper.send(promise_on(cast.sofa, 55)) }
  cast.bo.send(purchase_of(cast.sofa))
  pass_days(2)
  wait(10s)
  cast
}

test "the buyer and whoever missed the item get one mail each, even if the reply is lost"
    with scenarios, test_tabs {
  play(() => {
    Cast { ann, sale, .. } = overdue_sofa()
    (tab, since) = (ann.open_tab("/selling/{sale}?show=pickups"), checkpoint())
    tab.click("Release bo from Sofa")
    tab.set_network(each(:ok, :lost_reply(1), :repeat(5s)), only: "/_calls/releasing/release")
    tab.click("Release for good")
    wait(20s)
    expect letters_to("bo", since) == [released_from_sofa]
    expect letters_to("cy", since)
      == [[sofa_is_back, "See the sale: https://app.example/sales/{sale}"]]
    expect since.outgoing_calls("MAIL").size == 2
  })
}

test "a new moving day, a request and a release each have their own subject" with scenarios {
  play(() => {
    Cast { ann, bo, cy, sale, sofa } = sofa_for_sale()
    cy.send(promise_on(sofa, 55))
    bo.send(purchase_of(sofa))
    wait(10s)

    since = checkpoint()
    move_truck(ann, sale, thursday)
    wait(10s)
    bo.send(request_on(sofa))
    wait(10s)
    ann.send(release_of(sale, "bo", [sofa]))
    wait(10s)
    expect subjects_to("bo", since) == ["A change of plans", "You've been released"]
    expect subjects_to("cy", since) == ["Back on sale"]
    expect subjects_to("ann", since) == ["A buyer has asked out"]
    expect letters_to("ann", since)[0] == [
      "bo has asked to be released from Sofa.",
      "A deal stands unless you release it. Your pickup list shows who is still asking: https://app.example/selling/{sale}?show=pickups",
    ]
  })
}

test "only the buyer is mailed if the item is hidden, or the sale is over" with scenarios {
  play(() => {
    Cast { ann, sale, sofa, .. } = overdue_sofa()
    if each(true, false) { signed_in("admin").send(hiding_of(sofa)) } else { pass_days(3) }
    since = checkpoint()
    ann.send(release_of(sale, "bo", [sofa]))
    wait(10s)
    expect letters_to("bo", since) == [released_from_sofa]
    expect since.outgoing_calls("MAIL").size == 1
  })
}

test "one step releases 299 of a stranger's 300 things, and mails each person once" with scenarios {
  set_time_limit(5m)
  play(() => {
    Cast { ann, cy, sale, sofa, .. } = sofa_for_sale(collect_days: 1)
    boxes = List.filled_by(299, number => list_item(ann, sale, "Box {number}"))
    for id in boxes[..40] { cy.send(promise_on(id, 55)) }
    ed = joined("ed")
    for id in [sofa] + boxes { ed.send(purchase_of(id)) }
    ann.send(tick_of(sofa, "ed"))
    set_disabled_by_name(invited("clerk", :staff).0, "ed", true)
    wait(2m)

    since = checkpoint()
    qualifying = ann.send(Server.pickups.of_sale(sale))[0].parcels.filter(it => it.may_release)
    ann.send(release_of(sale, "ed", qualifying.map(it => copy it.id)))
    wait(10s)
    expect total_sold(ann, sale) == 100
    expect ann.send(Server.pickups.of_sale(sale))[0].parcels.map(it => copy it.id) == [sofa]
    items = cy.send(Server.browsing.sale_page(sale)).items
    expect items.count(it => it.outcome is :for_sale and it.offer.price == 100) == 299
    expect letters_to("cy", since).map(letter => letter.count(it => it.contains("has ended")))
      == [40]
    expect letters_to("ed", since).map(letter => letter.count(it => it.contains("released you")))
      == [299]
    expect since.outgoing_calls("MAIL").size == 2
  })
}

test "a mail that's held up says if the item has gone again" with scenarios {
  play(() => {
    Cast { ann, sale, sofa, .. } = overdue_sofa()
    di = joined("di")
    hold_mail()
    since = checkpoint()
    ann.send(release_of(sale, "bo", [sofa]))
    di.send(purchase_of(sofa))
    let_mail_out_by_restart()
    expect openings_to("cy", since)
      == ["{sofa_is_back} But this mail was held up, and it's no longer for sale."]
  })
}

test "a change of address that's held up doesn't tell a released buyer to pick things up"
    with scenarios {
  moving_day = each(5, 6)
  play(() => {
    Cast { ann, sale, sofa, .. } = overdue_sofa()
    hold_mail()
    since = checkpoint()
    change_sale(ann, sale, it => SaleDetails {
      ..it,
      directions: "9 Oak Lane",
      moving_day: march(moving_day),
    })

    ann.send(release_of(sale, "bo", [sofa]))
    let_mail_out_by_restart()
    new_day: List<Text> = [
      "The truck for Ann's sale now comes on Saturday, March 6.",
      "See your finds: https://app.example/finds",
    ]
    expect letters_to("bo", since).sorted()
      == if moving_day == 5 { [released_from_sofa] } else { [new_day, released_from_sofa] }
  })
}

test "a request that's held up isn't mailed once its deal is released" with scenarios {
  takes_back = each(false, true)
  play(() => {
    Cast { ann, bo, sale, sofa, .. } = sofa_for_sale()
    lamp = list_item(ann, sale, "Lamp")
    for id in [sofa, lamp] { bo.send(purchase_of(id)) }
    wait(10s)
    hold_mail()
    since = checkpoint()
    for id in [sofa, lamp] { bo.send(request_on(id)) }
    if takes_back { bo.send(request_on(lamp, is_asking: false)) }
    ann.send(release_of(sale, "bo", [sofa]))
    let_mail_out()
    expect openings_to("ann", since) == ["bo has asked to be released from Lamp."]
    expect letters_to("bo", since) == [released_from_sofa]
  })
}

test "a request that's held up is still mailed once its item is ticked off" with scenarios {
  play(() => {
    Cast { ann, bo, sofa, .. } = sofa_for_sale()
    bo.send(purchase_of(sofa))
    wait(10s)
    hold_mail()
    since = checkpoint()
    bo.send(request_on(sofa))
    ann.send(tick_of(sofa, "bo"))
    let_mail_out()
    expect openings_to("ann", since) == ["bo has asked to be released from Sofa."]
  })
}

// ## No mail about a deal outlives it

type Chair = first | second
type Step = ask_out(Chair) | take_back(Chair) | release(Chair) | resell(Chair)
type Steps = List<Step> where it.size <= 10

// `buyer` is none once the deal has been released.
data Seat { id: Text, buyer: Text?, has_asked: Bool = false }

// The chairs have the same name, so a mail can't go by that.
fn hold_mail_during(steps: [Step]) {
  play(() => {
    Cast { ann, bo, cy, sale, .. } = sofa_for_sale()
    hold_mail()
    since = checkpoint()
    var seats = Chair.all.map(_ => Seat { id: list_item(ann, sale, "Chair"), buyer: "bo" })
    for seat in seats { bo.send(purchase_of(seat.id)) }
    for step in steps {
      wait(5s)
      :ask_out(chair) | :take_back(chair) | :release(chair) | :resell(chair) = step
      edit seat = seats[Int(chair)]
      buyer = if seat.buyer == "cy" { cy } else { bo }
      call = match step {
        :ask_out(_) => request_on(seat.id)
        :take_back(_) => request_on(seat.id, is_asking: false)
        :release(_) => release_of(sale, seat.buyer else "bo", [seat.id])
        :resell(_) => purchase_of(seat.id)
      }

      match step {
        :ask_out(_) if refusal(buyer, call) == "" => seat.has_asked = true
        :take_back(_) => _ = refusal(buyer, call)
        :release(_) if refusal(ann, call) == "" => seat = Seat { id: seat.id, buyer: none }
        :resell(_) if refusal(cy, call) == "" => seat.buyer = "cy"
        else => continue
      }
    }

    let_mail_out_by_restart()
    var expected = List<Text>()
    for seat in seats {
      buyer = seat.buyer else continue
      expected.push("{buyer} gets Chair for 100.00 USD.")
      if seat.has_asked {
        expected.push("{buyer} has asked to be released from Chair.")
      }
    }

    expect openings_to("ann", since).sorted() == expected.sorted()
    for name in ["bo", "cy"] {
      expect letters_to(name, since).count(it => it[0].starts_with("You get"))
        == seats.count(it => it.buyer == name)
    }
  })
}

test "once mail goes again, it tells of just the deals that stand" (steps: Steps) with scenarios {
  set_time_limit(2m)
  hold_mail_during([Step.ask_out(:first)].list() + steps)
}

test "a request isn't mailed on account of a later deal, or of an item with the same name"
    with scenarios {
  later: List<Step> =
    each([Step.ask_out(:second)], [:resell(:first)], [:resell(:first), :ask_out(:first)])
  hold_mail_during([Step.ask_out(:first), :release(:first)].list() + later)
}

test "a relay that's slow to answer gets a deal's mail only while the deal stands" with scenarios {
  (is_request, is_released) = (each(true, false), each(true, false))
  play(() => {
    Cast { ann, bo, sale, sofa, .. } = sofa_for_sale(collect_days: 1)
    if is_request { bo.send(purchase_of(sofa)) }
    wait(10s)
    use_slow_relay()
    if not is_request { bo.send(purchase_of(sofa)) }
    wait(3s)
    bo.send(request_on(sofa))
    wait(3s)
    if is_released { ann.send(release_of(sale, "bo", [sofa])) }

    expect answer_as_slow_relay().is_delivered != is_released
  })
}

// Cy has the desk and the sign, which have the same name, and has asked out of only the sign.
test "a request that an earlier version queued, with no item's id, is dropped too" {
  (title, is_released) = each(("Thing", false), ("Thing", true), ("Sofa", false))
  var db = state.sample_state()
  if is_released {
    _ = db.items.update("sign", item => { item.status = :listed })
  }

  letter = json.decode_saved<Letter>(
    json.fill(`{"sale_id":"sale","reader_id":"ann","news":{"asked_out":["cy",?]}}`, title)
  )
  expect (still_true(db, letter, march(2).start_of_day()) is not none)
    == (title == "Thing" and not is_released)
}

test "a request that an earlier version queued with its item's id still goes by that" {
  (id, has_asked) = each(("sign", true), ("desk", false))
  saved = json.fill(
    `{"sale_id":"sale","reader_id":"ann","news":{"asked_out":["cy","Thing"]},"item_id":?}`,
    id,
  )
  letter = json.decode_saved<Letter>(saved)
  expect (still_true(state.sample_state(), letter, march(2).start_of_day()) is not none)
    == has_asked
}
