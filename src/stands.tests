import test_tabs { BrowserTab, css }
import server/scenarios
import ../share/sizes { Dimensions }
import ./account { signed_in }
import ./agencies { agent }
import ./main { play }

fn add_by_form(tab: BrowserTab, name: Str, wingspan: Str, length: Str) {
  tab.click("Add a stand")
  tab.type("Name", name)
  tab.type("Widest wingspan (m)", wingspan)
  tab.type("Longest aircraft (m)", length)
  tab.type("Shortest stop (minutes)", "45")
  tab.click("Save")
}

test "a coordinator lists the stands, which are shown in order" with scenarios, test_tabs {
  play(() => {
    tab = signed_in("admin").open_tab("/stands")
    expect tab.has_text(css("main"), "There are no stands yet")
    add_by_form(tab, "10", "36", "40.5")
    add_by_form(tab, "2", "18", "20")
    expect tab.texts(css("tbody td"))
      == ["2", "18.0 × 20.0 m", "45 min", "10", "36.0 × 40.5 m", "45 min"]
  })
}

test "a stand's name can't be used twice, and its size has to make sense"
    with scenarios, test_tabs {
  play(() => {
    tab = signed_in("admin").open_tab("/stands")
    add_by_form(tab, "A1", "36", "40")
    add_by_form(tab, "a1", "0", "20")
    expect tab.is_visible("Enter from 1 to 99.9 meters, such as 19.6.")
    tab.type("Widest wingspan (m)", "18")
    tab.click("Save")
    expect tab.is_visible("There's already a stand with that name.")
  })
}

test "an agent can't add a stand" with scenarios {
  play(() => {
    largest = Dimensions { wingspan: 18.0, length: 20.0 }
    adding = Server.stands.add(StandDetails { name: "1", largest, shortest_stop: 40 })
    expect agent("ann", "Meltemi").send(adding) fails e and e.kind is :forbidden
  })
}
