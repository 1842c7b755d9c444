import server/scenarios { checkpoint, kill, move_clock, start, wait }
import ./main { play }
import ./helpers/accounts { joined }
import ./helpers/calendar { pass_days }
import ./helpers/cast { Cast, sofa_for_sale }
import ./helpers/mailbox { letters_to, openings_to, subjects_to }
import ./helpers/selling { list_item, start_sale }
import ./helpers/shopping { promise_on, purchase_of, withdrawal_of }

fn sleep_through(nights: Int) {
  for _ in 0..nights {
    pass_days(1)
    wait(2m)
  }
}

test "a purchase's two mails give its price in the sale's currency, and each has its own link"
    with scenarios {
  play(() => {
    (ann, bo) = (joined("ann"), joined("bo"))
    sale = start_sale(ann, collect_days: 2, currency: :eur)
    (sofa, since) = (list_item(ann, sale, "Sofa"), checkpoint())
    bo.send(purchase_of(sofa))
    wait(10s)
    expect subjects_to("bo", since) == ["It's yours"]
    expect letters_to("bo", since)[0] == [
      "You get Sofa for 100.00 EUR.",
      "Collect it by Wednesday, March 3.",
      "The truck comes on 2027-03-05. See where to pick it up: https://app.example/items/{sofa}",
    ]

    expect subjects_to("ann", since) == ["You've sold something"]
    expect letters_to("ann", since)[0] == [
      "bo gets Sofa for 100.00 EUR.",
      "See who is coming for what: https://app.example/selling/{sale}?show=pickups",
    ]
  })
}

test "the winner and the seller are mailed once, when the promise comes due" with scenarios {
  play(() => {
    Cast { bo, cy, sofa, .. } = sofa_for_sale()
    since = checkpoint()
    cy.send(promise_on(sofa, 55))
    bo.send(promise_on(sofa, 80))
    sleep_through(1)
    expect since.outgoing_calls("MAIL").is_empty()
    sleep_through(each(1, 4))
    expect openings_to("bo", since) == ["You get Sofa for 70.00 USD."]
    expect openings_to("ann", since) == ["bo gets Sofa for 70.00 USD."]
    expect openings_to("cy", since).is_empty()
  })
}

test "a purchase is mailed, even on the day that a withdrawn promise was for" with scenarios {
  play(() => {
    Cast { bo, cy, sofa, .. } = sofa_for_sale()
    since = checkpoint()
    bo.send(promise_on(sofa, 85))
    bo.send(withdrawal_of(sofa, 85))
    sleep_through(1)
    cy.send(purchase_of(sofa))
    wait(1m)
    expect openings_to("cy", since) == ["You get Sofa for 85.00 USD."]
    expect openings_to("ann", since) == ["cy gets Sofa for 85.00 USD."]
    expect openings_to("bo", since).is_empty()
  })
}

test "a promise that came due while the server was down wins at its own day's price"
    with scenarios {
  play(() => {
    Cast { bo, sofa, .. } = sofa_for_sale()
    since = checkpoint()
    bo.send(promise_on(sofa, 85))
    kill()
    pass_days(3)
    start([])
    wait(1m)
    expect openings_to("bo", since) == ["You get Sofa for 85.00 USD."]
  })
}

test "a win is mailed at midnight where the sale is, and to nobody else" with scenarios {
  // It's already past six in Tokyo, so promises there get no notice.
  (zone_name, until_midnight, notices) =
    each(("Asia/Tokyo", 6h, 0), ("America/Los_Angeles", 23h, 2))
  play(() => {
    Cast { ann, bo, cy, .. } = sofa_for_sale()
    futon = list_item(ann, start_sale(ann, zone_name: zone_name), "Futon")
    since = checkpoint()
    for shopper in [bo, cy] { shopper.send(promise_on(futon, 85)) }
    move_clock(until_midnight - 5m)
    wait(2m)
    expect since.outgoing_calls("MAIL").map(it => it.header("subject"))
      == List.filled(notices, Text("Coming due tomorrow"))

    night = checkpoint()
    wait(5m)
    expect openings_to("bo", night) == ["You get Futon for 85.00 USD."]
    expect openings_to("ann", night) == ["bo gets Futon for 85.00 USD."]
    expect night.outgoing_calls("MAIL").size == 2
  })
}
