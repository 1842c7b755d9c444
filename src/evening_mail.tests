import tasks
import server/scenarios { Checkpoint, checkpoint, kill, start, wait }
import ../share/money { Money }
import ./main { play, play_across_upgrade }
import ./helpers/accounts { set_disabled_by_name, signed_in }
import ./helpers/calendar {
  friday, jump_to, march, monday, run_until, thursday, tuesday, wednesday,
}
import ./helpers/cast { Cast, sofa_for_sale }
import ./helpers/mailbox {
  answer_as_slow_relay, hold_mail, let_mail_out, letters_to, openings_to, use_slow_relay,
}
import ./helpers/selling { list_item, move_truck, release_of, start_sale, take_down_of }
import ./helpers/shopping {
  look_at, promise_on, purchase_of, request_on, standing_by_on, withdrawal_of, yours,
}

fn line(title: Str, day: Int, dollars: Int, collect_by: Int) -> Text {
  "Your promise on {title} comes due on {day_name(march(day))}, at {dollars}.00 USD, unless someone gets it first. If you get it, collect it by {day_name(march(collect_by))}."
}

// What each notice that they've been sent says of its items.
fn notices_to(name: Str, since: Checkpoint) -> List<List<Text>> {
  letters_to(name, since)
    .filter(letter => letter.any(it => it.starts_with("You can still withdraw")))
    .map(letter => letter.filter(it => it.starts_with("Your promise")))
}

test "a shopper gets notice at six, and then wins as usual" with scenarios {
  play(() => {
    Cast { bo, sofa, .. } = sofa_for_sale(collect_days: 1)
    since = checkpoint()
    bo.send(promise_on(sofa, 75))
    run_until(tuesday, 17h + 59m)
    expect since.outgoing_calls("MAIL").is_empty()
    run_until(tuesday, 18h)
    expect letters_to("bo", since) == [
      [
        "Your promise on Sofa comes due on Wednesday, March 3, at 70.00 USD, unless someone gets it first. If you get it, collect it by Thursday, March 4.",
        "You can still withdraw until midnight tonight, UTC time.",
        "See your finds: https://app.example/finds",
      ],
    ]
    run_until(tuesday, 23h + 59m)
    expect since.outgoing_calls("MAIL").map(it => it.header("subject")) == ["Coming due tomorrow"]

    night = checkpoint()
    run_until(friday, 24h)
    expect look_at(bo, sofa).outcome == yours(wednesday, 70)
    expect openings_to("bo", night) == ["You get Sofa for 70.00 USD."]
    expect openings_to("ann", night) == ["bo gets Sofa for 70.00 USD."]
  })
}

test "one notice names all that's due tomorrow, and there's time to withdraw" with scenarios {
  play(() => {
    Cast { ann, bo, sale, sofa, .. } = sofa_for_sale(collect_days: 1)
    (lamp, desk) = (list_item(ann, sale, "Lamp"), list_item(ann, sale, "Desk"))
    since = checkpoint()
    for call in [promise_on(sofa, 70), promise_on(lamp, 70), promise_on(desk, 50)] { bo.send(call) }
    run_until(tuesday, 23h)
    first = [line("Sofa", wednesday, 70, thursday), line("Lamp", wednesday, 70, thursday)]
    expect notices_to("bo", since) == [first]
    bo.send(withdrawal_of(lamp, 70))

    run_until(thursday, 17h)
    expect look_at(bo, sofa).outcome == yours(wednesday, 70)
    expect look_at(bo, lamp).outcome is :for_sale
    expect notices_to("bo", since) == [first]
    run_until(thursday, 18h)
    expect notices_to("bo", since) == [first, [line("Desk", friday, 50, friday)]]
  })
}

test "there's no notice of a promise that has stopped waiting" with scenarios {
  play(() => {
    Cast { ann, bo, cy, sale, sofa } = sofa_for_sale(collect_days: 1)
    (lamp, desk) = (list_item(ann, sale, "Lamp"), list_item(ann, sale, "Desk"))
    since = checkpoint()
    for id in [sofa, lamp, desk] { bo.send(promise_on(id, 85)) }
    cy.send(promise_on(desk, 85))
    run_until(monday, 12h)
    cy.send(purchase_of(sofa))
    bo.send(standing_by_on(sofa, 85))
    ann.send(take_down_of(lamp))
    bo.send(withdrawal_of(desk, 85))
    set_disabled_by_name(signed_in("admin"), "cy", true)
    run_until(friday, 24h)
    expect letters_to("bo", since).is_empty() and notices_to("cy", since).is_empty()
  })
}

test "a notice goes by the truck's new day" with scenarios {
  (moving_day, expected): (Int, List<List<Text>>) =
    each((wednesday, []), (thursday, [[line("Sofa", thursday, 55, thursday)]]))
  play(() => {
    Cast { ann, bo, sale, sofa, .. } = sofa_for_sale(collect_days: 1)
    since = checkpoint()
    bo.send(promise_on(sofa, 55))
    run_until(tuesday, 9h)
    move_truck(ann, sale, moving_day)
    run_until(wednesday, 17h)
    expect notices_to("bo", since).is_empty()
    run_until(wednesday, 18h)
    expect notices_to("bo", since) == expected
    run_until(friday, 24h)
    expect notices_to("bo", since) == expected
  })
}

test "a sale that's put off late on moving day goes on giving notice" with scenarios {
  play(() => {
    Cast { ann, bo, sale, sofa, .. } = sofa_for_sale()
    since = checkpoint()
    bo.send(promise_on(sofa, 70))
    move_truck(ann, sale, monday)
    run_until(monday, 23h)
    move_truck(ann, sale, friday)
    run_until(tuesday, 18h)
    expect notices_to("bo", since) == [[line("Sofa", wednesday, 70, friday)]]
  })
}

test "each sale gives notice at its own six o'clock, and not of a later promise" with scenarios {
  play(() => {
    Cast { ann, bo, cy, sofa, .. } = sofa_for_sale()
    sale = start_sale(ann, zone_name: "America/Los_Angeles", collect_days: 1)
    (futon, lamp) = (list_item(ann, sale, "Futon"), list_item(ann, sale, "Lamp"))
    since = checkpoint()
    for id in [sofa, futon] { bo.send(promise_on(id, 85)) }
    run_until(tuesday, 1h + 59m)
    expect notices_to("bo", since) == [[line("Sofa", tuesday, 85, friday)]]

    evening = checkpoint()
    run_until(tuesday, 2h)
    expect letters_to("bo", evening) == [
      [
        line("Futon", tuesday, 85, wednesday),
        "You can still withdraw until midnight tonight, America/Los Angeles time.",
        "See your finds: https://app.example/finds",
      ],
    ]

    run_until(tuesday, 3h)
    cy.send(promise_on(lamp, 85))
    run_until(tuesday, 9h)
    expect notices_to("cy", since).is_empty()
    expect look_at(cy, lamp).outcome == yours(tuesday, 85)
  })
}

test "a notice is the same whether another's promise is ahead, behind or not there" with scenarios {
  (is_cy_first, cys_figure) = each((true, 70), (true, 80), (true, 55), (false, 70))
  play(() => {
    Cast { bo, cy, sofa, .. } = sofa_for_sale(collect_days: 1)
    (bos, cys) = (promise_on(sofa, 70), promise_on(sofa, Money.units(100 * cys_figure)))
    if is_cy_first { cy.send(cys) }
    bo.send(bos)
    if not is_cy_first { cy.send(cys) }
    since = checkpoint()
    run_until(tuesday, 23h)
    expect letters_to("bo", since) == [
      [
        line("Sofa", wednesday, 70, thursday),
        "You can still withdraw until midnight tonight, UTC time.",
        "See your finds: https://app.example/finds",
      ],
    ]
  })
}

test "a promise that waits again after a release gets notice only if that was before six"
    with scenarios {
  (released_at, expected): (Duration, List<List<Text>>) =
    each((12h, [[line("Sofa", thursday, 55, friday)]]), (19h, []))
  play(() => {
    Cast { ann, bo, cy, sale, sofa } = sofa_for_sale(collect_days: 1)
    since = checkpoint()
    bo.send(promise_on(sofa, 55))
    cy.send(purchase_of(sofa))
    bo.send(standing_by_on(sofa, 55))
    run_until(wednesday, released_at)
    ann.send(release_of(sale, "cy", [sofa]))
    run_until(thursday, 1h)
    expect letters_to("bo", since)[0][0].starts_with("Sofa is back on sale")
    expect notices_to("bo", since) == expected
    expect look_at(bo, sofa).outcome == yours(thursday, 55)
  })
}

// The server takes a moment to notice that it's six, and so does one that has just started.
test "promises that race the notice just after six aren't in it" with scenarios {
  play(() => {
    Cast { ann, bo, cy, sale, sofa } = sofa_for_sale(collect_days: 1)
    lamp = list_item(ann, sale, "Lamp")
    bo.send(promise_on(sofa, 85))
    (promise, since) = (promise_on(lamp, 85), checkpoint())
    jump_to(monday, 18h + 1ms)
    shoppers = [bo, cy]
    _ = tasks.map_index(2, i => shoppers[i].send(promise))
    wait(1m)
    expect notices_to("bo", since) == [[line("Sofa", tuesday, 85, wednesday)]]
    expect since.outgoing_calls("MAIL").size == 1
  })
}

// It's 6:30 on Tuesday, and no mail has gone out since five. Bo's promises on the sofa and the lamp
// come due tomorrow. Returns the lamp too.
fn held_up_evening() -> (Cast, Text) {
  cast = sofa_for_sale(collect_days: 1)
  lamp = list_item(cast.ann, cast.sale, "Lamp")
  for id in [cast.sofa, lamp] { cast.bo.send(promise_on(id, 70)) }
  run_until(tuesday, 17h)
  hold_mail()
  run_until(tuesday, 18h + 30m)
  (cast, lamp)
}

type Mishap = bought | withdrawn | taken_down | made_afresh | bought_and_released

test "a notice that's held up leaves out what has stopped waiting, even for a moment"
    with scenarios {
  set_time_limit(2m)
  mishap = each(Mishap.bought, :withdrawn, :taken_down, :made_afresh, :bought_and_released)
  play(() => {
    (Cast { ann, bo, cy, sale, .. }, lamp) = held_up_evening()
    since = checkpoint()
    match mishap {
      :bought => cy.send(purchase_of(lamp))
      :withdrawn => bo.send(withdrawal_of(lamp, 70))
      :taken_down => ann.send(take_down_of(lamp))
      :made_afresh => {
        bo.send(withdrawal_of(lamp, 70))
        bo.send(promise_on(lamp, 70))
      }
      :bought_and_released => {
        for call in [purchase_of(lamp), request_on(lamp)] { cy.send(call) }
        bo.send(standing_by_on(lamp, 70))
        ann.send(release_of(sale, "cy", [lamp]))
      }
    }

    run_until(tuesday, 19h)
    let_mail_out()
    expect notices_to("bo", since) == [[line("Sofa", wednesday, 70, thursday)]]
  })
}

test "a notice that's held up goes by the truck, and is dropped if it was ever cut off"
    with scenarios {
  (moving_days, collect_by): (List<Int>, Int?) = each(
    ([tuesday], none),
    ([tuesday, friday], none),
    ([wednesday], wednesday),
    ([wednesday, friday], thursday),
  )

  play(() => {
    (Cast { ann, sale, .. }, _) = held_up_evening()
    since = checkpoint()
    for day in moving_days { move_truck(ann, sale, day) }
    run_until(tuesday, 19h)
    let_mail_out()
    expect notices_to("bo", since) == match collect_by {
      some(day) => [[line("Sofa", wednesday, 70, day), line("Lamp", wednesday, 70, day)]]
      none => []
    }

    expect letters_to("bo", since).count(letter => letter.any(it => it.starts_with("The truck")))
      == moving_days.size
  })
}

test "a rival who comes or goes while a notice is held up makes no difference to it"
    with scenarios {
  play(() => {
    (Cast { cy, sofa, .. }, lamp) = held_up_evening()
    since = checkpoint()
    for call in [promise_on(sofa, 80), promise_on(lamp, 70), withdrawal_of(lamp, 70)] {
      cy.send(call)
    }

    run_until(tuesday, 19h)
    let_mail_out()
    expect notices_to("bo", since)
      == [[line("Sofa", wednesday, 70, thursday), line("Lamp", wednesday, 70, thursday)]]
    expect since.outgoing_calls("MAIL").size == 1
  })
}

test "a notice that's held up until midnight isn't sent" with scenarios {
  play(() => {
    _ = held_up_evening()
    since = checkpoint()
    run_until(wednesday, 1m)
    let_mail_out()
    expect openings_to("bo", since).sorted()
      == ["You get Lamp for 70.00 USD.", "You get Sofa for 70.00 USD."]
  })
}

test "a relay that's slow to answer gets a notice only while it's still true" with scenarios {
  (greets_at, is_bought, is_sent) =
    each((23h + 59m, false, true), (23h + 59m, true, false), (24h, false, false))
  play(() => {
    Cast { bo, cy, sofa, .. } = sofa_for_sale()
    bo.send(promise_on(sofa, 85))
    use_slow_relay()
    jump_to(monday, 23h + 58m)
    wait(5s)
    jump_to(monday, greets_at)
    if is_bought { cy.send(purchase_of(sofa)) }

    handover = answer_as_slow_relay()
    expect handover.heard.contains("RCPT TO:<bo@example.com>") and handover.is_delivered == is_sent
  })
}

test "a server that was down at six gives notice when it starts, once, and not after midnight"
    with scenarios {
  saved_by = each("old", "new")
  (back_on, back_at, is_in_time) =
    each((tuesday, 17h + 30m, true), (tuesday, 21h, true), (wednesday, 9h, false))
  play_across_upgrade(state.forget_evenings, () => {
    Cast { bo, sofa, .. } = sofa_for_sale(collect_days: 1)
    since = checkpoint()
    bo.send(promise_on(sofa, 70))
    run_until(tuesday, 17h)
    kill()
    jump_to(back_on, back_at)
    start(["SAVED_BY={saved_by}"])
    wait(10s)
    expect notices_to("bo", since).size == if back_at == 21h { 1 } else { 0 }

    run_until(back_on, 22h)
    start(["SAVED_BY=new"])
    run_until(wednesday, 23h)
    notices: List<Text> = if is_in_time { [line("Sofa", wednesday, 70, thursday)] } else { [] }
    expect openings_to("bo", since) == notices + ["You get Sofa for 70.00 USD."]
  })
}

test "a server that was down for days gives only this evening's notice" with scenarios {
  back_at = each(9h, 21h)
  play(() => {
    Cast { ann, bo, sale, sofa, .. } = sofa_for_sale(collect_days: 1)
    since = checkpoint()
    bo.send(promise_on(sofa, 85))
    bo.send(promise_on(list_item(ann, sale, "Lamp"), 55))
    kill()
    jump_to(wednesday, back_at)
    start([])
    wait(10s)
    expect notices_to("bo", since).is_empty() == (back_at < 18h)
    run_until(wednesday, 23h)
    expect notices_to("bo", since) == [[line("Lamp", thursday, 55, friday)]]
  })
}

test "an old sale gets its evenings even if its last day has ended in UTC" with scenarios {
  play_across_upgrade(state.forget_evenings, () => {
    Cast { ann, bo, .. } = sofa_for_sale()
    sale = start_sale(ann, zone_name: "America/Los_Angeles")
    bo.send(promise_on(list_item(ann, sale, "Futon"), 70))
    move_truck(ann, sale, monday)
    run_until(tuesday, 7h)
    start(["SAVED_BY=old"])
    since = checkpoint()
    move_truck(ann, sale, friday)
    run_until(wednesday, 2h)
    expect notices_to("bo", since) == [[line("Futon", wednesday, 70, friday)]]
  })
}

test "a clock that's set back brings no second notice" with scenarios {
  play(() => {
    Cast { bo, sofa, .. } = sofa_for_sale(collect_days: 1)
    since = checkpoint()
    bo.send(promise_on(sofa, 70))
    run_until(tuesday, 19h)
    jump_to(each(monday, tuesday), 17h)
    run_until(tuesday, 23h)
    expect notices_to("bo", since) == [[line("Sofa", wednesday, 70, thursday)]]
  })
}

test "one notice can name a whole sale, with the longest names" with scenarios {
  set_time_limit(5m)
  play(() => {
    Cast { ann, bo, sale, sofa, .. } = sofa_for_sale(collect_days: 1)
    titles = List.filled_by(299, number => Text("{"📦".repeat(77)}{number.zero_pad(3)}"))
    for id in [sofa] + titles.map(it => list_item(ann, sale, it)) { bo.send(promise_on(id, 85)) }
    since = checkpoint()
    run_until(monday, 18h)
    expect notices_to("bo", since) == [
      [line("Sofa", tuesday, 85, wednesday)] + titles.map(it => line(it, tuesday, 85, wednesday)),
    ]
  })
}
