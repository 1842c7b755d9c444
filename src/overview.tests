import test_tabs { BrowserTab, css }
import server/scenarios { becomes_true }
import ./main { play }
import ./helpers/accounts { joined, refusal, signed_in }
import ./helpers/calendar { pass_days }
import ./helpers/cast { Cast, busy_sale, sofa_for_sale }
import ./helpers/selling { move_truck, start_sale }
import ./helpers/shopping { promise_on, withdrawal_of }

fn column(tab: BrowserTab, number: Int) -> List<Text> {
  tab.texts(css("tbody tr > :nth-child({number})"))
}

test "the seller sees what's sold, what's promised and what may remain" with scenarios, test_tabs {
  play(() => {
    Cast { ann, sale, .. } = busy_sale()
    tab = ann.open_tab("/selling/{sale}")
    expect tab.is_visible("4 of 6 things are spoken for")
    expect tab.texts(css(".stats dd"))
      == ["3", "$65.50 in all", "1", "$70 if promises hold", "2", "$41 at moving day's prices"]
    expect ["sold", "promised", "may_remain"].map(it => tab.count(css(".boxes .{it}"))) == [3, 1, 2]
    expect column(tab, 1) == ["Lamp", "Rug", "Sofa", "Desk", "Kettle", "Mirror"]
    expect column(tab, 2) == ["May remain", "May remain", "Promised", "Sold", "Sold", "Sold"]
    expect column(tab, 3) == ["$29", "$40", "$85", "", "", ""]
    expect column(tab, 4) == ["$26", "$15", "$70", "$40", "$7.50", "$18"]
    expect column(tab, 5) == [
      "No takers yet",
      "No takers yet",
      "Goes tomorrow · 2 promises",
      "Went to cy yesterday",
      "Went to cy today",
      "Went to bo today",
    ]
  })
}

test "the forecast follows a withdrawal, an earlier truck and the end of the sale"
    with scenarios, test_tabs {
  play(() => {
    Cast { ann, bo, sale, sofa, .. } = busy_sale()
    tab = ann.open_tab("/selling/{sale}")
    bo.send(withdrawal_of(sofa, 80))
    expect becomes_true(10s, () => tab.is_visible("Goes on Thursday · 1 promise"))
    move_truck(ann, sale, 3)
    expect becomes_true(10s, () => tab.is_visible("3 of 6 things are spoken for"))
    pass_days(5)
    expect becomes_true(10s, () => tab.texts(css(".stats dt")) == ["Sold", "Promised", "Left over"])
    expect tab.is_visible("$118 at moving day's prices")
  })
}

test "the seller is told of promises that an earlier truck has cut off" with scenarios, test_tabs {
  play(() => {
    Cast { ann, bo, sale, sofa, .. } = sofa_for_sale()
    bo.send(promise_on(sofa, 55))
    move_truck(ann, sale, 3)
    tab = ann.open_tab("/selling/{sale}")
    expect column(tab, 2) == ["May remain"]
    expect column(tab, 5) == ["1 promise that the truck cuts off"]
    tab.click("Sofa")
    expect tab.has_text(css(".alert"), "The truck now comes before any promise on it is reached.")
    expect not tab.is_visible("Edit or reprice")
    expect signed_in("admin").open_tab("/items/{sofa}").count(css(".alert")) == 0
  })
}

test "a sale of one thing is summed up in the singular" with scenarios, test_tabs {
  play(() => {
    Cast { ann, sale, .. } = sofa_for_sale()
    expect ann.open_tab("/selling/{sale}").is_visible("0 of 1 thing is spoken for")
  })
}

test "a new sale has a link to share, and nothing to add up" with scenarios, test_tabs {
  play(() => {
    ann = joined("ann")
    sale = start_sale(ann)
    tab = ann.open_tab("/selling")
    tab.click("Ann's sale")
    expect tab.count(css(".stats")) == 0
    tab.click("Copy link")
    expect tab.copied() is some(link)
      and link.starts_with("http")
      and link.ends_with("/sales/{sale}")
  })
}

test "only the seller sees the overview" with scenarios {
  play(() => {
    Cast { bo, sale, .. } = sofa_for_sale()
    expect refusal(bo, Server.overview.of_sale(sale)) == "You have no such sale."
  })
}
