import test_tabs { css }
import server/scenarios { TestClient }
import ../share/categories { Category }
import ./account { joined }
import ./main { pass_days, play, refusal }
import ./sales { start_sale }
import ./browsing

// From Monday to Friday it costs 100, 85, 70, 55 and 50.
fn usual_listing(title: Str) -> Listing {
  Listing { details: ItemDetails { title, description: "" }, start: 100, drop: 15, lowest: 50 }
}

// Returns the new item's id. `prices` are its start, its drop and its lowest.
pub fn list_item(
  seller: TestClient,
  sale: Str,
  title: Str,
  prices: (Price, Price, Price) = (100, 15, 50),
  category: Category = :furniture,
) -> Text {
  (start, drop, lowest) = prices
  details = ItemDetails { title, description: "", category }
  seller.send(Server.listing.add(sale, Listing { details, start, drop, lowest }))
}

test "a seller sees each day's price as they list an item" with scenarios, test_tabs {
  play(() => {
    ann = joined("ann")
    sale = start_sale(ann)
    tab = ann.open_tab("/selling/{sale}/add")
    tab.type("What is it?", "Sofa")
    tab.type("Price today", "100")
    tab.type("Daily drop", "12.50")
    tab.type("Lowest price", "101")
    tab.click("List it")
    expect tab.is_visible("The lowest price can't be above today's.")

    tab.type("Lowest price", "20")
    expect tab.texts(css(".steps .amount")) == ["$100", "$87.50", "$75", "$62.50", "$50"]
    expect tab.has_text(css("form"), "It only gets down to $50 before the truck comes.")
    tab.click("Drop it by $20 a day")
    expect tab.texts(css(".steps .amount")) == ["$100", "$80", "$60", "$40", "$20"]
    tab.click("List it")
    expect ann.send(Server.browsing.sale_page(sale)).items[0].offer.schedule.drop == 20
  })
}

test "only its seller lists in a sale, and only until it's over" with scenarios {
  play(() => {
    (ann, bo) = (joined("ann"), joined("bo"))
    adding = Server.listing.add(start_sale(ann), usual_listing("Sofa"))
    expect refusal(bo, adding) == "You have no such sale."
    pass_days(4)
    expect refusal(ann, adding) == ""
    pass_days(1)
    expect refusal(ann, adding) == "This sale is over. Start another to list more."
  })
}

test "a sale holds 300 items, and no more" with scenarios {
  set_time_limit(2m)
  play(() => {
    ann = joined("ann")
    sale = start_sale(ann)
    for number in 1..=300 { _ = list_item(ann, sale, "Box {number}") }
    expect refusal(ann, Server.listing.add(sale, usual_listing("Sofa"))).contains("up to 300 items")
    expect ann.send(Server.browsing.sale_page(sale)).items.size == 300
  })
}
