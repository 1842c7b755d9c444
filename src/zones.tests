// What a sale's time zone is called, in its form, on its pages and in the evening's notice.
import test_tabs { css }
import tzdata
import server/scenarios { checkpoint }
import ./main { play }
import ./sales
import ./helpers/calendar { march, monday, run_until, thursday, tuesday }
import ./helpers/cast { Cast, sofa_for_sale }
import ./helpers/mailbox { letters_to }
import ./helpers/selling { list_item, start_sale, start_sale_by_form }
import ./helpers/shopping { look_at, promise_on, withdrawal_of, yours }

test "a sale in GMT-5 runs five hours behind GMT" with scenarios, test_tabs {
  withdraws = each(false, true)
  play(() => {
    Cast { ann, bo, .. } = sofa_for_sale()
    (sale, matches) = start_sale_by_form(ann, "GMT-5")
    expect matches.size == 1
    futon = list_item(ann, sale, "Futon")
    since = checkpoint()
    bo.send(promise_on(futon, 85))
    run_until(monday, 22h + 59m)
    expect letters_to("bo", since).is_empty()
    run_until(monday, 23h)
    expect letters_to("bo", since).map(it => copy it[1])
      == ["You can still withdraw until midnight tonight, GMT-5 time."]

    run_until(tuesday, 4h + 59m)
    if withdraws { bo.send(withdrawal_of(futon, 85)) }
    expect look_at(bo, futon).outcome is :for_sale
    run_until(tuesday, 5h)
    expect look_at(bo, futon).outcome == if withdraws { :for_sale } else { yours(tuesday, 85) }
  })
}

// The form used to save this zone for someone who typed "GMT-5".
test "a sale in Etc/GMT-5 keeps its midnight, and is called GMT+5" with scenarios, test_tabs {
  play(() => {
    Cast { ann, bo, .. } = sofa_for_sale()
    sale = start_sale(ann, zone_name: "Etc/GMT-5")
    futon = list_item(ann, sale, "Futon")
    expect bo.open_tab("/sales/{sale}").is_visible("Prices drop at midnight, GMT+5 time")
    expect bo.open_tab("/items/{futon}").has_text(css("main"), "at midnight, GMT+5 time.")
    since = checkpoint()
    bo.send(promise_on(futon, 85))
    run_until(monday, 18h + 59m)
    expect letters_to("bo", since).map(it => copy it[1])
      == ["You can still withdraw until midnight tonight, GMT+5 time."]
    expect look_at(bo, futon).outcome is :for_sale
    run_until(monday, 19h)
    expect look_at(bo, futon).outcome == yours(tuesday, 85)
  })
}

// The hours in a text such as "at midnight, GMT-5 time", as a reader would take them.
fn offset_named_in(text: Str) -> Int? {
  text.words().list().filter_map(word => word.cut_text("GMT").1?.to_int()).first()
}

fn hours_ahead_of_gmt(zone_name: Str) -> Int {
  rules = tzdata.load(zone_name) else panic("the server has accepted it")
  (march(monday).start_of_day() - rules.start_of_day(march(monday))).ms() / 1h.ms()
}

test "each offset that the form offers starts a sale that runs at that offset"
    with scenarios, test_tabs {
  set_time_limit(5m)
  play(() => {
    Cast { ann, .. } = sofa_for_sale()
    for label in start_sale_by_form(ann, "GMT").1 {
      hours = offset_named_in(label) else continue
      (sale, _) = start_sale_by_form(ann, label)
      expect hours_ahead_of_gmt(ann.send(Server.sales.heading_of(sale)).zone_name) == hours
    }
  })
}

test "in every zone that's named by an offset, the pages and the notice name the true one"
    with scenarios, test_tabs {
  set_time_limit(5m)
  play(() => {
    Cast { ann, bo, .. } = sofa_for_sale()
    names = tzdata.names().filter(it => offset_named_in(it) is not none)
    (tab, since) = (bo.open_tab("/"), checkpoint())
    for name in names {
      sale = start_sale(ann, zone_name: name)
      id = list_item(ann, sale, "Box {hours_ahead_of_gmt(name)}")
      bo.send(promise_on(id, 70))
      for address in ["/sales/{sale}", "/items/{id}"] {
        tab.visit(address)
        expect offset_named_in(tab.texts(css("main"))[0]) == hours_ahead_of_gmt(name)
      }
    }

    tab.close()
    run_until(thursday, 0h)
    notices = letters_to("bo", since).filter(it => it[0].starts_with("Your promise"))
    expect notices.size == names.size
    for notice in notices {
      expect offset_named_in(notice[1]) is some(hours) and notice[0].contains("Box {hours} ")
    }
  })
}
