import test_tabs { css }
import server/scenarios { TestClient, becomes_true }
import ./account { joined, signed_in }
import ./main { play }
import ./people { id_of }
import ./stands

// Returns someone who has joined and been put in this agency, which is added if it's new.
pub fn agent(name: Str, agency: AgencyName) -> TestClient {
  (newcomer, admin) = (joined(name), signed_in("admin"))
  known = admin.send(Server.agencies.list()).first_where(it => it.name == agency)?.id
  agency_id = known else admin.send(Server.agencies.add(agency))
  admin.send(Server.agencies.assign(id_of(admin, name), agency_id))
  newcomer
}

test "a newcomer waits until a coordinator puts them in an agency" with scenarios, test_tabs {
  play(() => {
    newcomer = joined("ann").open_tab("/stands")
    expect newcomer.has_text(css("main"), "ask the airport's coordinator")

    office = signed_in("admin").open_tab("/people")
    expect office.is_visible("Waiting for an agency")
    office.type("New agency", "Meltemi")
    office.click("Add agency")
    office.type("Agency of ann@example.com", "Meltemi")
    office.click("Save the agency of ann@example.com")
    expect not office.is_visible("Waiting for an agency")
    expect becomes_true(20s, () => newcomer.has_text(css("main"), "There are no stands yet"))
  })
}

test "an agent sees only their own agency, and can't pick another" with scenarios {
  play(() => {
    (ann, bo, admin) = (agent("ann", "Meltemi"), agent("bo", "Zephyr"), signed_in("admin"))
    expect ann.send(Server.agencies.list()).map(it => it.name) == ["Meltemi"]
    expect admin.send(Server.agencies.list()).map(it => it.name) == ["Meltemi", "Zephyr"]

    switching = Server.agencies.assign(id_of(admin, "ann"), bo.send(Server.agencies.list())[0].id)
    expect ann.send(switching) fails e and e.kind is :forbidden
    expect ann.send(Server.agencies.add("Mine")) fails e and e.kind is :forbidden
    expect admin.send(Server.agencies.add("MELTEMI")) fails e and e.message.contains("already")
  })
}

test "an agent who is taken out of their agency is shut out at once" with scenarios {
  play(() => {
    (ann, admin) = (agent("ann", "Meltemi"), signed_in("admin"))
    admin.send(Server.agencies.assign(id_of(admin, "ann"), none))
    expect ann.send(Server.stands.list()) fails e and e.kind is :forbidden
  })
}

test "each agency is listed with its number of agents" with scenarios, test_tabs {
  play(() => {
    _ = (agent("ann", "Meltemi"), agent("bo", "Zephyr"), agent("cy", "Meltemi"), joined("di"))
    tab = signed_in("admin").open_tab("/people")
    expect tab.texts(css(".card li")) == ["Meltemi 2 agents", "Zephyr 1 agent"]
  })
}
