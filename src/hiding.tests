import test_tabs { css, open_tab }
import server/scenarios { TestClient, anonymous, checkpoint, move_clock, stored_rows, wait }
import ./browsing
import ./finds
import ./main { play }
import ./helpers/accounts { invited, refusal, signed_in }
import ./helpers/calendar { pass_days }
import ./helpers/cast { Cast, sofa_for_sale }
import ./helpers/selling {
  add_photo, hiding_of, list_item, new_look, photo_address, release_of, renaming_of, take_down_of,
}
import ./helpers/shopping { look_at, promise_on, purchase_of, request_on, withdrawal_of, yours }

fn hide_by_page(staff: TestClient, id: Str) {
  tab = staff.open_tab("/items/{id}")
  tab.click("Hide")
  tab.click("Hide it")
  expect tab.is_visible("Nothing has been listed yet.")
}

const taken_off = "That has been taken off the sale."

test "staff hide what has been bought, and only its buyer and seller keep it"
    with scenarios, test_tabs {
  set_time_limit(2m)
  play(() => {
    Cast { ann, bo, cy, sale, sofa } = sofa_for_sale()
    add_photo(ann, sofa)
    photo = photo_address(sofa)
    cy.send(promise_on(sofa, 70))
    bo.send(purchase_of(sofa))
    (clerk, _) = invited("clerk", :staff)
    hide_by_page(clerk, sofa)

    for outsider in [anonymous(), cy, clerk, signed_in("admin")] {
      expect outsider.send(Server.browsing.sale_page(sale)).items.is_empty()
      expect refusal(outsider, Server.browsing.item_page(sofa)) == taken_off
    }

    expect anonymous().get(photo).status() == 404 and stored_rows("kit_files").is_empty()
    expect open_tab("/").is_visible("Nobody is moving just now.")
    expect cy.open_tab("/finds").texts(css(".list small")) == ["It was taken off the sale"]

    buyer = bo.open_tab("/finds")
    expect buyer.texts(css(".list .badge")) == ["Yours", "Hidden by staff"]
    expect buyer.texts(css(".totals dd")) == ["$100"] and buyer.is_visible("12 Elm Street")
    buyer.click("Sofa")
    expect buyer.is_visible("It's yours for $100") and buyer.is_visible("12 Elm Street")
    expect buyer.has_text(css(".alert"), "Staff have hidden this")
    buyer.visit("/sales/{sale}")
    expect buyer.texts(css(".items .badge")) == ["Hidden by staff"]

    seller = ann.open_tab("/selling/{sale}")
    expect seller.is_visible("$100 in all")
    expect seller.texts(css("tbody .badge")) == ["Hidden by staff", "Sold"]
    seller.click("Pickups")
    expect seller.texts(css(".buyers h3")) == ["bo"] and seller.is_visible("Owes $100")
    seller.click("Sofa")
    seller.reload()
    expect seller.is_visible("All picked up")
    expect refusal(anonymous(), Server.browsing.item_page(sofa)) == taken_off
  })
}

test "staff hide what was left when a sale ended" with scenarios, test_tabs {
  play(() => {
    Cast { ann, bo, sale, sofa, .. } = sofa_for_sale()
    add_photo(ann, sofa)
    photo = photo_address(sofa)
    pass_days(5)
    for member in [bo, ann] {
      expect not member.open_tab("/items/{sofa}").is_visible("Hide")
    }

    for member in [bo, ann] {
      expect refusal(member, hiding_of(sofa)) == "Only staff can hide an item."
    }

    hide_by_page(signed_in("admin"), sofa)
    expect refusal(anonymous(), Server.browsing.item_page(sofa)) == taken_off
    expect not anonymous().post_call(Server.browsing.sale_page(sale)).contains("Sofa")
    expect anonymous().get(photo).status() == 404
    expect ann.open_tab("/selling/{sale}").texts(css("tbody .badge"))
      == ["Hidden by staff", "Left over"]
    expect ann.open_tab("/items/{sofa}").has_text(css(".alert"), "Staff have hidden this")
  })
}

test "a win that's hidden at the stroke of midnight is still mailed, and stays hidden"
    with scenarios {
  play(() => {
    Cast { bo, sofa, .. } = sofa_for_sale()
    (admin, since) = (signed_in("admin"), checkpoint())
    bo.send(promise_on(sofa, 85))
    expect refusal(admin, hiding_of(sofa)) == "It's still for sale, so take it down instead."
    move_clock(15h)
    hiding = hiding_of(sofa)
    admin.send(hiding)
    wait(1m)
    expect since.outgoing_calls("MAIL bo@example.com").size == 1
    expect look_at(bo, sofa).outcome == yours(2, 85) and look_at(bo, sofa).is_hidden
    expect refusal(admin, hiding) == "It has already been hidden or taken down."
  })
}

test "a clock that's set back doesn't put a hidden item on sale again" with scenarios {
  play(() => {
    Cast { bo, sofa, .. } = sofa_for_sale()
    pass_days(4)
    purchase = purchase_of(sofa)
    pass_days(1)
    signed_in("admin").send(hiding_of(sofa))
    pass_days(-1)
    expect refusal(bo, purchase) == "It has been taken off the sale."
  })
}

test "everyone else is refused as if a hidden item had been taken down" with scenarios {
  is_hidden = each(true, false)
  play(() => {
    Cast { bo, cy, sofa, .. } = sofa_for_sale()
    cy.send(promise_on(sofa, 70))
    attempts = [purchase_of(sofa), promise_on(sofa, 55), withdrawal_of(sofa, 70)]
    if is_hidden { bo.send(purchase_of(sofa)) }
    signed_in("admin").send(if is_hidden { hiding_of(sofa) } else { take_down_of(sofa) })
    for call in attempts {
      expect refusal(cy, call) == "It has been taken off the sale."
    }

    found = copy cy.send(Server.finds.mine())[0].finds[0].item
    expect found.outcome is :taken_down and not found.is_hidden
  })
}

test "the first screen keeps a sale until its last item is hidden or taken down" with scenarios {
  play(() => {
    Cast { ann, bo, sale, sofa, .. } = sofa_for_sale()
    lamp = list_item(ann, sale, "Lamp")
    bo.send(purchase_of(sofa))
    signed_in("admin").send(hiding_of(sofa))
    expect bo.send(Server.browsing.open_sales(none)).sales.size == 1
    ann.send(take_down_of(lamp))
    expect bo.send(Server.browsing.open_sales(none)).sales.is_empty()
  })
}

type Makeover = renamed | new_photo | untouched

test "staff can't hide what was given a new name or photo while they were being asked"
    with scenarios, test_tabs {
  makeover = each(Makeover.renamed, :new_photo, :untouched)
  play(() => {
    Cast { ann, bo, cy, sale, sofa } = sofa_for_sale()
    add_photo(ann, sofa)
    bo.send(purchase_of(sofa))
    tab = invited("clerk", :staff).0.open_tab("/items/{sofa}")
    tab.click("Hide")
    expect tab.is_visible("Hide Sofa?")

    bo.send(request_on(sofa))
    ann.send(release_of(sale, "bo", [sofa]))
    title: Text = if makeover is :renamed { "Green couch" } else { "Sofa" }
    _ = ann.send(renaming_of(ann, sofa, title))
    if makeover is :new_photo { add_photo(ann, sofa) }
    cy.send(purchase_of(sofa))

    tab.click("Hide it")
    if makeover is not :untouched {
      expect not look_at(cy, sofa).is_hidden and tab.has_text(css("body"), new_look)
      tab.click("Hide")
      expect tab.is_visible("Hide {title}?")
      tab.click("Hide it")
    }

    expect look_at(cy, sofa).is_hidden
  })
}

test "staff aren't told to take down something that they haven't seen" with scenarios {
  play(() => {
    Cast { ann, bo, sale, sofa, .. } = sofa_for_sale()
    for call in [purchase_of(sofa), request_on(sofa)] { bo.send(call) }
    hiding = hiding_of(sofa)
    ann.send(release_of(sale, "bo", [sofa]))
    add_photo(ann, sofa)
    expect refusal(signed_in("admin"), hiding) == new_look
  })
}
