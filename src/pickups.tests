import test_tabs { css }
import server/scenarios
import ./buying { Cast, purchase_of, sofa_for_sale }
import ./main { play, refusal }
import ./overview { busy_sale }

test "the seller sees what each buyer owes, and ticks things off" with scenarios, test_tabs {
  play(() => {
    Cast { ann, sale, .. } = busy_sale()
    tab = ann.open_tab("/selling/{sale}")
    tab.click("Pickups")
    expect tab.texts(css(".buyers a")) == ["bo@example.com", "cy@example.com"]
    expect tab.texts(css(".buyers label")) == ["Mirror", "Desk", "Kettle"]
    expect tab.texts(css(".buyers .number")) == ["$18", "$40", "$7.50"]
    expect tab.texts(css(".buyers .badge")) == ["Owes $18", "Owes $47.50"]

    tab.click("Mirror")
    tab.click("Desk")
    tab.reload()
    expect tab.texts(css(".buyers .badge")) == ["All picked up", "Owes $7.50"]
    tab.click("Desk")
    expect tab.is_visible("Owes $47.50")
  })
}

test "only the seller sees the buyers or ticks anything off, and only what's sold" with scenarios {
  play(() => {
    Cast { ann, bo, sale, sofa, .. } = sofa_for_sale()
    expect refusal(ann, Server.pickups.set_picked_up(sofa, true)) == "Nobody has bought that."
    bo.send(purchase_of(sofa))
    expect refusal(bo, Server.pickups.set_picked_up(sofa, true)) == "You have no such item."
    expect refusal(bo, Server.pickups.of_sale(sale)) == "You have no such sale."
  })
}
