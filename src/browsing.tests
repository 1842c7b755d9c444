import test_tabs { css, open_tab }
import server/scenarios { anonymous, becomes_true }
import ./main { play }
import ./helpers/accounts { id_of, joined, signed_in }
import ./helpers/calendar { pass_days }
import ./helpers/cast { busy_sale }
import ./helpers/selling { list_item, start_sale }
import ./helpers/shopping { purchase_of }

test "a visitor sees the prices fall each day, without reloading" with scenarios, test_tabs {
  play(() => {
    ann = joined("ann")
    sale = start_sale(ann)
    tab = open_tab("/sales/{sale}")
    expect tab.is_visible("Nothing has been listed yet.")

    _ = list_item(ann, sale, "Sofa")
    pass_days(1)
    _ = list_item(ann, sale, "Kettle", prices: (5, 2.50, 0))
    expect becomes_true(10s, () => tab.texts(css(".price-tag")) == ["$85", "$5"])
    expect tab.texts(css(".items small"))
      == ["$70 tomorrow · $50 on Friday", "$2.50 tomorrow · $0 on Thursday"]

    pass_days(2)
    expect becomes_true(10s, () => tab.texts(css(".price-tag")) == ["$55", "$0"])
    expect tab.texts(css(".items small")) == ["$50 tomorrow", "As low as it goes"]

    pass_days(2)
    expect becomes_true(10s, () => tab.is_visible("The truck came yesterday"))
    expect tab.count(css(".price-tag")) == 0
  })
}

test "a shopper narrows a sale by a word or a category" with scenarios, test_tabs {
  play(() => {
    ann = joined("ann")
    sale = start_sale(ann)
    _ = list_item(ann, sale, "Blue sofa")
    _ = list_item(ann, sale, "Blue kettle", category: :kitchen)
    _ = list_item(ann, sale, "Wok", category: :kitchen)
    tab = open_tab("/sales/{sale}")
    tab.type("Search", "blue")
    expect tab.texts(css(".items h3")) == ["Blue sofa", "Blue kettle"]
    tab.click("Kitchen")
    expect tab.texts(css(".items h3")) == ["Blue kettle"]
    tab.type("Search", "piano")
    expect tab.is_visible("Nothing here matches that.")
  })
}

test "the first screen says how much a sale has left, and from what price"
    with scenarios, test_tabs {
  play(() => {
    ann = joined("ann")
    sale = start_sale(ann)
    _ = list_item(ann, sale, "Desk", prices: (90, 1, 50))
    _ = list_item(ann, sale, "Sofa")
    pass_days(1)
    tab = open_tab("/")
    expect tab.is_visible("2 things left, from $85")
    tab.click("Ann's sale")
    expect tab.address() == "/sales/{sale}"
  })
}

test "a long sale's steps end where the price stops falling" with scenarios, test_tabs {
  play(() => {
    ann = joined("ann")
    piano = list_item(ann, start_sale(ann, day: 31), "Piano", prices: (1_200, 100, 350))
    tab = open_tab("/items/{piano}")
    expect tab.texts(css(".steps .day"))[6..] == ["Sun", "Mar 8", "Mar 9", "From Mar 10"]
    expect tab.is_visible("Its last drop is to $350 on Mar 10.")
  })
}

test "what's for sale comes first, and the rest says whether it's yours" with scenarios, test_tabs {
  play(() => {
    cast = busy_sale()
    tab = cast.bo.open_tab("/sales/{cast.sale}")
    expect tab.texts(css(".items h3")) == ["Sofa", "Lamp", "Rug", "Desk", "Kettle", "Mirror"]
    expect tab.texts(css(".corner")).map(it => it.lower_ascii())
      == ["$85", "$29", "$40", "sold", "sold", "yours"]
    expect tab.texts(css(".items .badge")) == ["You promised $80"]
  })
}

test "a sale stays on the first screen until its own moving day ends" with scenarios {
  play(() => {
    ann = joined("ann")
    _ = list_item(ann, start_sale(ann, day: 1, zone_name: "America/Los_Angeles"), "Sofa")
    scenarios.move_clock(22h)
    expect ann.send(Server.browsing.open_sales(none)).sales.size == 1
    scenarios.move_clock(1h)
    expect ann.send(Server.browsing.open_sales(none)).sales.is_empty()
  })
}

test "the first screen's pages have each sale once, with the soonest truck first" with scenarios {
  play(() => {
    ann = joined("ann")
    for day in reverse 1..=25 { _ = list_item(ann, start_sale(ann, day: day), "Box") }
    first = ann.send(Server.browsing.open_sales(none))
    second = ann.send(Server.browsing.open_sales(first.next))
    expect first.sales.map(it => Int(it.sale.moving_day.day)) == List.filled_by(24, i => i + 1)
    expect second.sales.map(it => Int(it.sale.moving_day.day)) == [25] and second.next is none
  })
}

test "a sale's card shows the first three things that are left, and no promise" with scenarios {
  play(() => {
    cast = busy_sale()
    _ = list_item(cast.ann, cast.sale, "Wok", prices: (20, 1, 5))
    card = copy cast.bo.send(Server.browsing.open_sales(none)).sales[0]
    expect card.left == 4 and card.cheapest == 20
    expect card.samples.map(it => it.offer.details.title) == ["Sofa", "Lamp", "Rug"]
    expect card.samples.all(it => it.my_figure is none)
  })
}

test "a visitor's first screen is the same whoever bought the only item" with scenarios {
  buyer = each(0, 1, 2, 4, 5, 6)
  play(() => {
    names = ["bo", "cy", "di", "ann", "ed", "flo", "gus"]
    clients = names.map(name => joined(name))
    ann = clients[3]
    sale = start_sale(ann)
    sofa = list_item(ann, sale, "Sofa")
    card = copy anonymous().send(Server.browsing.open_sales(none)).sales[0]

    // Ids sort in the order that people joined.
    admin = signed_in("admin")
    expect (id_of(admin, names[buyer]) < id_of(admin, "ann")) == (buyer < 3)
    clients[buyer].send(purchase_of(sofa))
    sold_out = SalePreview { sale: card.sale, left: 0, cheapest: none, samples: [] }
    expect anonymous().send(Server.browsing.open_sales(none))
      == OpenSales { sales: [sold_out], next: none }
  })
}
