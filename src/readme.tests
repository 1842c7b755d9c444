// Follows the steps of "Hold a first sale" in README.md. Change the two together.
import test_tabs { BrowserTab, css, open_tab }
import server/scenarios { checkpoint, wait }
import ./main { play }
import ./helpers/accounts { join_by_form, sign_in_by_form }
import ./helpers/mailbox { letters_to }

fn join_as(tab: BrowserTab, name: Str) {
  tab.click("Sign in or join")
  join_by_form(tab, name)
}

fn sign_out(tab: BrowserTab) {
  tab.click("Account menu")
  tab.click("Sign out")
}

test "the README's first sale works as it's shown" with scenarios, test_tabs {
  set_time_limit(2m)
  play(() => {
    tab = open_tab("/")
    join_as(tab, "Ann")
    tab.click("Moving? Start a sale")
    tab.type("Name of the sale", "Off to Oslo")
    tab.type("Neighborhood or town", "Elmwood")
    tab.type("Moving day", "2027-03-08")
    tab.type("Pickup address and times", "12 Elm Street")
    tab.click("Start the sale")
    for title in ["Sofa", "Lamp"] {
      tab.click("List an item")
      tab.type("What is it?", title)
      tab.type("Price today", "100")
      tab.type("Daily drop", "15")
      tab.type("Lowest price", "50")
      tab.click("List it")
    }

    sign_out(tab)
    join_as(tab, "Bo")
    since = checkpoint()
    for label in ["Off to Oslo", "Sofa", "Buy it now for $100", "Buy it"] { tab.click(label) }
    expect tab.is_visible("12 Elm Street")
    wait(10s)
    expect ["ann", "bo"].all(name => letters_to(name, since).size == 1)

    for label in ["Off to Oslo", "Lamp"] { tab.click(label) }
    tab.type("I'll buy it when it falls to", "75")
    tab.click("Make a promise")
    expect tab.is_visible("Promise to pay $70 on Wednesday?")
    tab.click("Promise")
    tab.click("Your finds")
    expect tab.texts(css(".list .badge")) == ["Yours", "Promised at $75"]

    sign_out(tab)
    tab.click("Sign in or join")
    sign_in_by_form(tab, "ann", "a-password")
    for label in ["Selling", "Off to Oslo"] { tab.click(label) }
    expect tab.is_visible("2 of 2 things are spoken for")
  })
}
