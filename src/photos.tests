import tasks
import test_tabs { css }
import server/scenarios { anonymous, becomes_true, stored_rows, wait }
import ./main { play }
import ./helpers/accounts { invited, refusal }
import ./helpers/cast { Cast, sofa_for_sale }
import ./helpers/selling {
  add_photo, photo_address, photo_for, take_down_of, tiny_picture, upload_of,
}
import ./helpers/shopping { look_at, promise_on, purchase_of, withdrawal_of, yours }

test "a photo goes up with a new item, without what the camera wrote in it"
    with scenarios, test_tabs {
  play(() => {
    Cast { ann, sale, .. } = sofa_for_sale()
    tab = ann.open_tab("/selling/{sale}/add")
    tab.add_file("notes.txt", "text/plain", "not a picture")
    tab.drop_files(css(".drop-zone"), ["notes.txt"])
    expect becomes_true(10s, () => tab.has_text(css("body"), "can't be read as a picture"))
    expect tab.count(css("form img")) == 0

    tab.add_file("lamp.gif", "image/gif", concat([tiny_picture(), "GPS 40.67 N"]))
    tab.drop_files(css(".drop-zone"), ["lamp.gif"])
    expect becomes_true(10s, () => tab.count(css("form img")) == 1)
    tab.type("What is it?", "Lamp")
    for field in ["Price today", "Daily drop", "Lowest price"] { tab.type(field, "5") }
    tab.click("List it")

    shop = anonymous().open_tab("/sales/{sale}")
    expect becomes_true(10s, () => shop.count(css(".items img")) == 1)
    reply = anonymous().get(shop.attribute(css(".items img"), "src") else "")
    expect reply.header("content-type") == "image/jpeg" and not reply.bytes().contains("GPS")
  })
}

test "only its seller changes a photo, and once it's sold they can only remove it"
    with scenarios, test_tabs {
  play(() => {
    Cast { ann, bo, sofa, .. } = sofa_for_sale()
    expect refusal(ann, upload_of(sofa, "<script>")) == "That file isn't a picture."
    expect refusal(bo, upload_of(sofa, tiny_picture())) == "You have no such item."
    add_photo(ann, sofa)
    expect refusal(bo, Server.photos.remove(sofa)) == "You have no such item."

    bo.send(purchase_of(sofa))
    expect refusal(ann, upload_of(sofa, tiny_picture())).contains("no longer for sale")
    address = photo_address(sofa)
    ann.open_tab("/items/{sofa}").click("Remove photo")
    expect anonymous().get(address).status() == 404
  })
}

test "a photo goes when its item is taken down" with scenarios {
  play(() => {
    Cast { ann, sofa, .. } = sofa_for_sale()
    add_photo(ann, sofa)
    address = photo_address(sofa)
    expect anonymous().get(address).bytes() == tiny_picture()
    ann.send(take_down_of(sofa))
    expect anonymous().get(address).status() == 404
  })
}

test "taking an item down frees its photo's space, and leaves no broken picture"
    with scenarios, test_tabs {
  play(() => {
    Cast { ann, bo, sofa, .. } = sofa_for_sale()
    add_photo(ann, sofa)
    bo.send(promise_on(sofa, 70))
    expect stored_rows("kit_files").size == 1
    remover = if each(true, false) { ann } else { invited("di", :staff).0 }
    remover.send(take_down_of(sofa))
    expect stored_rows("kit_files").size == 0
    expect bo.open_tab("/finds").count(css("main img")) == 0
  })
}

const photo_is_fixed = "Someone has promised to buy it, so its photo can't be added or replaced."

test "under a promise, a photo can be removed, but not added or replaced"
    with scenarios, test_tabs {
  play(() => {
    Cast { ann, bo, sofa, .. } = sofa_for_sale()
    add_photo(ann, sofa)
    bo.send(promise_on(sofa, 70))
    expect refusal(ann, photo_for(sofa)) == photo_is_fixed
    tab = ann.open_tab("/items/{sofa}")
    expect tab.has_text(css(".alert"), "Its photo can be removed, but not added or replaced.")
    expect not tab.is_visible("Change photo")

    tab.click("Remove photo")
    expect look_at(bo, sofa).my_figure == 70 and not tab.is_visible("Add a photo")
    expect refusal(ann, photo_for(sofa)) == photo_is_fixed

    bo.send(withdrawal_of(sofa, 70))
    expect becomes_true(10s, () => tab.is_visible("Add a photo"))
    expect refusal(ann, photo_for(sofa)) == ""
  })
}

test "a photo that's still on its way when someone promises is refused" with scenarios {
  play(() => {
    Cast { ann, bo, sofa, .. } = sofa_for_sale()
    add_photo(ann, sofa)
    address = photo_address(sofa)
    answers = tasks.map_index(2, i => {
      if i == 0 { return refusal(ann.with_slow_body(3s), photo_for(sofa)) }
      wait(1s)
      refusal(bo, promise_on(sofa, 70))
    })

    expect answers == [photo_is_fixed, ""]
    expect photo_address(sofa) == address and stored_rows("kit_files").size == 1
  })
}

test "nobody buys or promises once the photo isn't the one that they saw" with scenarios {
  (had_photo, has_photo) = each((false, true), (true, true), (true, false))
  play(() => {
    Cast { ann, cy, sofa, .. } = sofa_for_sale()
    if had_photo { add_photo(ann, sofa) }
    stale_calls = [purchase_of(sofa), promise_on(sofa, 70)]
    ann.send(if has_photo { photo_for(sofa) } else { Server.photos.remove(sofa) })
    for call in stale_calls {
      expect refusal(cy, call).contains("has changed since you saw it")
    }

    cy.send(purchase_of(sofa))
    expect look_at(cy, sofa).outcome == yours(1, 100)
  })
}

test "a photo that's replaced as a shopper confirms stops their purchase"
    with scenarios, test_tabs {
  play(() => {
    Cast { ann, cy, sofa, .. } = sofa_for_sale()
    add_photo(ann, sofa)
    tab = cy.open_tab("/items/{sofa}")
    tab.click("Buy it now for $100")
    add_photo(ann, sofa)
    expect becomes_true(10s, () => tab.attribute(css(".large img"), "src") == photo_address(sofa))
    tab.click("Buy it")
    expect look_at(cy, sofa).outcome is :for_sale

    tab.click("Buy it now for $100")
    tab.click("Buy it")
    expect tab.is_visible("It's yours for $100")
  })
}

test "a new photo doesn't stop an item from being taken down" with scenarios, test_tabs {
  play(() => {
    Cast { ann, sofa, .. } = sofa_for_sale()
    tab = invited("di", :staff).0.open_tab("/items/{sofa}")
    tab.click("Take down")
    add_photo(ann, sofa)
    expect becomes_true(10s, () => tab.count(css(".large img")) == 1)
    tab.click("Take it down")
    expect tab.is_visible("Nothing has been listed yet.")
  })
}
