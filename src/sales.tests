import test_tabs { css, open_blank_tab, open_tab }
import server/scenarios { anonymous }
import ./main { play }
import ./helpers/accounts { joined, refusal, sign_in_by_form }
import ./helpers/calendar { pass_days }
import ./helpers/selling { filled_sale_form, list_item, move_truck, sale_details, start_sale }

test "a seller starts a sale in their own time zone, and changes its day"
    with scenarios, test_tabs {
  play(() => {
    (ann, tab) = (joined("ann"), open_blank_tab())
    tab.set_time_zone("Europe/Lisbon")
    tab.visit("/selling")
    sign_in_by_form(tab, "ann", "a-password")
    tab.click("Start a sale")
    tab.type("Name of the sale", "Off to Oslo")
    tab.type("Neighborhood or town", "Alfama")
    tab.type("Pickup address and times", "Rua do Sol 3")
    tab.type("Currency", "Euros")
    tab.type("Moving day", "2027-02-28")
    tab.click("Start the sale")
    expect tab.is_visible("That day has already passed.")
    tab.type("Moving day", "2027-03-05")
    tab.click("Start the sale")

    sale = copy ann.send(Server.sales.mine())[0].sale
    expect sale.zone_name == "Europe/Lisbon" and sale.currency == :eur and sale.collect_days == 2
    tab.visit("/selling/{sale.id}/edit")
    expect tab.value("Pickup address and times") == "Rua do Sol 3"
    tab.type("Moving day", "2027-03-02")
    tab.click("Save")
    expect tab.has_text(css("main"), "The truck comes tomorrow")
  })
}

test "the first screen lists the sales that are on, soonest first" with scenarios, test_tabs {
  play(() => {
    ann = joined("ann")
    for (title, day) in [("Later", 12), ("Over", 1), ("Friday", 5), ("Last day", 2)] {
      _ = list_item(ann, start_sale(ann, title, day), "Box")
    }

    _ = start_sale(joined("bo"), "Nothing listed")
    pass_days(1)
    expect open_tab("/").texts(css(".sales h3")) == ["Last day", "Friday", "Later"]
    expect ann.open_tab("/selling").texts(css(".deadline")) == [
      "The truck comes on Mar 12",
      "The truck comes on Friday",
      "The truck comes today",
      "The truck came yesterday",
    ]
  })
}

test "the second page of sales starts where the first one ends" with scenarios, test_tabs {
  play(() => {
    ann = joined("ann")
    for day in 1..=26 {
      _ = list_item(ann, start_sale(ann, "Sale {day}", day), "Box")
    }

    tab = open_tab("/")
    expect tab.count(css(".sales h3")) == 24
    tab.click("Later sales")
    expect tab.texts(css(".sales h3")) == ["Sale 25", "Sale 26"]
  })
}

test "a sale needs an account, a real time zone and a day within a year" with scenarios {
  play(() => {
    (ann, details) = (joined("ann"), sale_details("Sale", 5))
    expect anonymous().send(Server.sales.start(details, "UTC", :usd, none)) fails e
      and e.kind is :signed_out
    expect refusal(ann, Server.sales.start(details, "Mars/Olympus", :usd, none))
      .contains("time zone")
    distant = SaleDetails { ..details, moving_day: Date { year: 9999, month: 12, day: 31 } }
    expect refusal(ann, Server.sales.start(distant, "UTC", :usd, none))
      .contains("within the next year")
  })
}

test "only its seller can change a sale, and its day only until that has passed" with scenarios {
  play(() => {
    (ann, bo) = (joined("ann"), joined("bo"))
    sale = start_sale(ann)
    renaming = Edit.of(sale_details("Ann's sale", 5), sale_details("Bo's sale", 5))
    expect refusal(bo, Server.sales.details_of(sale)) == "You have no such sale."
    expect refusal(bo, Server.sales.change(sale, renaming)) == "You have no such sale."
    pass_days(2)
    expect move_truck(ann, sale, 2) fails e and e.message == "That day has already passed."
    pass_days(3)
    expect move_truck(ann, sale, 9) fails e and e.message.contains("This sale is over")
  })
}

test "an account starts 50 sales and no more, even once they're over" with scenarios {
  play(() => {
    (ann, bo) = (joined("ann"), joined("bo"))
    for _ in 0..50 { _ = start_sale(ann, day: 1) }
    pass_days(1)
    another = Server.sales.start(sale_details("One more", 5), "UTC", :usd, none)
    expect refusal(ann, another) == "An account can start up to 50 sales."
    expect refusal(bo, another) == ""
  })
}

test "a seller gives buyers some days to collect, or until moving day" with scenarios, test_tabs {
  (choice, days) = each(("1 day", some(1)), ("14 days", some(14)), ("Until moving day", none))
  play(() => {
    ann = joined("ann")
    tab = filled_sale_form(ann)
    tab.type("Time to collect", choice)
    tab.click("Start the sale")
    expect ann.send(Server.sales.mine())[0].sale.collect_days == days
  })
}

test "a sale that gives 0 or 15 days to collect is refused" with scenarios {
  play(() => {
    ann = joined("ann")
    details =
      `{"title":"A","neighborhood":"B","description":"","moving_day":"2027-03-05","directions":"C"}`
    for (days, is_accepted) in [(0, false), (15, false), (14, true)] {
      rest: Text = "\"zone_name\":\"UTC\",\"currency\":\"usd\",\"collect_days\":{days}"
      reply = ann.post("/_calls/sales/start", "\{\"details\":{details},{rest}}")
      expect reply.contains("Give buyers 1 to 14 days.") != is_accepted
      expect ann.send(Server.sales.mine()).is_empty() != is_accepted
    }
  })
}
