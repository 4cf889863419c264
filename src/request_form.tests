// Short ways to fill in the form that requests a stand or changes a booking.
import test_tabs { BrowserTab, css }
import ../share/sizes { Dimensions }
import ./apron { heavy_jet }

// Types a visit by an aircraft whose type isn't listed. With no registration, it leaves that field
// alone.
pub fn fill_in(
  tab: BrowserTab,
  registration: Str?,
  arrival: Str,
  departure: Str,
  size: Dimensions = heavy_jet,
) {
  if registration is some(typed) { tab.type("Registration", typed) }
  tab.type("Aircraft type", "Jet")
  type_size(tab, "{size.wingspan}", "{size.length}")
  type_times(tab, arrival, departure)
}

// Types some of a listed type's name, and picks it from the list.
pub fn pick_type(tab: BrowserTab, typed: Str) {
  tab.type("Aircraft type", typed)
  tab.click(css("[role=option]"))
}

pub fn type_size(tab: BrowserTab, wingspan: Str, length: Str) {
  tab.type("Wingspan (m)", wingspan)
  tab.type("Length (m)", length)
}

pub fn type_times(tab: BrowserTab, arrival: Str, departure: Str) {
  tab.type("Arrival (Greek time)", "2027-03-{arrival}")
  tab.type("Departure (Greek time)", "2027-03-{departure}")
}
