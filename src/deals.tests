import ./helpers/calendar { march }

// From Monday to Friday it costs 100, 85, 70, 55 and 50.
const sofa = Schedule { first_day: march(1), start: 100, drop: 15, lowest: 50 }

fn promise(shopper_id: Str, figure: Price) -> Promise { Promise { shopper_id, figure } }

test "nobody wins until a promise is reached" {
  expect winning_deal(sofa, [], march(5)) is none
  expect winning_deal(sofa, [promise("bo", 70)], march(2)) is none
}

test "a winner pays that day's price, and not their figure or a later day's price" {
  expect winning_deal(sofa, [promise("bo", 80)], march(each(3, 4, 31)))
    == Deal { buyer_id: "bo", day: march(3), price: 70 }
}

test "the promise that's reached first wins, even if it was made last" {
  promises = [promise("bo", 55), promise("cy", 70), promise("di", 85)]
  expect winning_deal(sofa, promises, march(5)) == Deal { buyer_id: "di", day: march(2), price: 85 }
}

test "a tie goes to whoever promised first, even if someone else named more" {
  promises = [promise("bo", 55), promise("cy", 70), promise("di", 84.99), promise("al", 70)]
  expect winning_deal(sofa, promises, march(5)) == Deal { buyer_id: "cy", day: march(3), price: 70 }
}

test "when an item comes back, the first promise at or above today's price wins at that price" {
  promises = [promise("bo", 50), promise("cy", 55), promise("di", 85)]
  expect deal_on_return(sofa, promises, march(4))
    == Deal { buyer_id: "cy", day: march(4), price: 55 }
  expect deal_on_return(sofa, promises, march(1)) is none
}
