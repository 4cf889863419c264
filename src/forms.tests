// How the request and change forms treat an aircraft's type and its size.
import random
import test_tabs { BrowserTab, css }
import server/scenarios { TestClient, wait }
import ../share/request as requests { Request }
import ../share/sizes { Dimensions, Meters }
import ./airport { Airport, book, held, open_airport, request, three_stand_airport }
import ./changes { change }
import ./main { play }
import ./request_form { fill_in, pick_type, type_size, type_times }

// A visit on Tuesday from 10:00 to 18:00.
fn flying(model: Str, wingspan: Meters, length: Meters) -> Request {
  var wanted = request("SX-ANN", "02T10:00", "02T18:00", Dimensions { wingspan, length })
  wanted.flight.model = model
  wanted
}

// Such as "Learjet 75, 15.6 × 17.7 m, stand 1".
fn saved_aircraft(person: TestClient, id: Str) -> Text {
  Request { visit, flight } = person.send(Server.changes.current(id))
  "{flight.model}, {visit.size.label()}, stand {held(person, id)[0].cut(':').0}"
}

fn shown_size(tab: BrowserTab) -> (Text, Text) {
  (tab.value("Wingspan (m)"), tab.value("Length (m)"))
}

const accept = ".answer .primary"

// Presses the button that accepts the offer, once it wouldn't be taken for a double press.
fn save(tab: BrowserTab) {
  wait(2s)
  tab.click(css(accept))
}

// Answers each question about a colleague's change, from the top of the form down.
fn answer_conflicts(tab: BrowserTab, choose: fn() -> Text) {
  for field in ["Aircraft type", "Wingspan (m)", "Length (m)"] {
    if tab.count(css("button", text: "Keep mine")) == 0 { return }

    // Several buttons may have the same label, so they're reached by key.
    (choice, wanted) = (choose(), css("button:focus"))
    tab.focus(field)
    for _ in 0..8 {
      tab.press("tab")
      if tab.texts(wanted) == [choice] { break }
    }

    tab.press("enter")
  }
}

// ## A type and its size

test "a type that's typed over another isn't booked at the other's size" with scenarios, test_tabs {
  play(() => {
    tab = open_airport().ann.open_tab("/request")
    fill_in(tab, "sx-ann", "02T10:00", "04T18:00")
    for typed in ["g550", "phenom"] { pick_type(tab, typed) }
    tab.type("Aircraft type", "Gulfstream G550")
    tab.click("Book the full stay")
    expect tab.texts(css(".stand-sign")) == ["Stand 2"]
    expect tab.is_visible("Gulfstream G550 · 28.5 × 29.4 m · Meltemi")
  })
}

// The ways to enter a type, and the wingspan and length that belong to each.
table TypeEntry | text: Str          | is_picked: Bool | wingspan: Str | length: Str {
  picked_small  | "phenom"           | true            | "16.0"        | "15.7"
  picked_large  | "g550"             | true            | "28.5"        | "29.4"
  typed_small   | "Pilatus PC-12"    | false           | "16.3"        | "14.4"
  typed_loosely | " gulfstream g650" | false           | "30.4"        | "30.5"
  unlisted      | "Airbus A320"      | false           | ""            | ""
  erased        | ""                 | false           | ""            | ""
}

test "whatever type came before, the form has the new type's size or else none"
    with scenarios, test_tabs {
  set_time_limit(3m)
  play(() => {
    ann = open_airport().ann
    var booked = request("SX-ANN", "02T10:00", "02T12:00")
    booked.flight.model = "Gulfstream G280"
    tab = ann.open_tab(each("/request", "/bookings/{book(ann, booked)}/change"))
    for first in TypeEntry.all.reversed() {
      for second in TypeEntry.all {
        for entry in [first, second] {
          tab.type("Aircraft type", entry.text)
          if entry.is_picked { tab.click(css("[role=option]")) }
          expect shown_size(tab) == (entry.wingspan, entry.length)
        }
      }
    }
  })
}

test "tidying a listed type's name keeps the size that was entered, and mending another's clears it"
    with scenarios, test_tabs {
  play(() => {
    tab = open_airport().ann.open_tab("/request")
    (typed, key, left) = each(("Airbus A32", "0", ""), ("Gulfstream G550 ", "backspace", "35.8"))
    tab.type("Aircraft type", typed)
    tab.type("Wingspan (m)", "35.8")
    tab.press_in("Aircraft type", key)
    expect tab.value("Aircraft type") != typed and tab.value("Wingspan (m)") == left
  })
}

test "after a conflict, an agent has her own whole aircraft or else her colleague's"
    with scenarios, test_tabs {
  set_time_limit(2m)
  play(() => {
    Airport { office, ann, .. } = three_stand_airport()
    id = book(ann, flying("Dassault Falcon 7X", 26.3, 23.4))
    (field, typed, hers) = each(
      ("Aircraft type", "Dassault Falcon 8X", "Dassault Falcon 8X, 26.3 × 24.5 m, stand 2"),
      ("Length (m)", "24.0", "Dassault Falcon 7X, 26.3 × 24.0 m, stand 2"),
    )
    tab = ann.open_tab("/bookings/{id}/change")
    tab.type(field, typed)
    change(office, id, flying("Embraer Phenom 300", 16.0, 15.7))
    theirs = "Embraer Phenom 300, 16.0 × 15.7 m, stand 1"
    save(tab)
    expect saved_aircraft(ann, id) == theirs and tab.is_visible("Keep mine")
    expect tab.is_visible("Now booked as Embraer Phenom 300 · 16.0 × 15.7 m")

    (choice, expected) = each(("Keep mine", hers), ("Use theirs", theirs))
    answer_conflicts(tab, () => choice)
    save(tab)
    expect tab.address() == "/bookings/{id}"
    expect saved_aircraft(ann, id) == expected
  })
}

test "a booking's size stays for a new registration, and goes with its type"
    with scenarios, test_tabs {
  play(() => {
    ann = three_stand_airport().ann
    id = book(ann, flying("Cessna Citation M2", 14.3, 13.0))
    tab = ann.open_tab("/bookings/{id}/change")
    tab.type("Registration", "SX-NEW")
    save(tab)
    expect saved_aircraft(ann, id) == "Cessna Citation M2, 14.3 × 13.0 m, stand 1"

    tab.click("Change")
    tab.type("Aircraft type", "Airbus A320")
    expect shown_size(tab) == ("", "") and tab.count(css(accept)) == 0
    type_size(tab, "35.8", "37.6")
    save(tab)
    expect saved_aircraft(ann, id) == "Airbus A320, 35.8 × 37.6 m, stand 3"
  })
}

test "a size that's typed before any type is kept, until the type is edited again"
    with scenarios, test_tabs {
  play(() => {
    tab = three_stand_airport().ann.open_tab("/request")
    type_size(tab, "14.3", "13.0")

    // The second is a listed type until its last letter.
    tab.type("Aircraft type", each("Cessna Citation M2", "Embraer Phenom 300E"))
    expect shown_size(tab) == ("14.3", "13.0")
    type_times(tab, "02T10:00", "02T18:00")
    tab.type("Aircraft type", "Airbus A320")
    expect shown_size(tab) == ("", "")
  })
}

test "a listed type fills in its size over one that was typed first" with scenarios, test_tabs {
  play(() => {
    tab = open_airport().ann.open_tab("/request")
    type_times(tab, "02T10:00", "02T18:00")
    type_size(tab, "14.3", "13.0")
    tab.type("Aircraft type", "Gulfstream G550")
    expect shown_size(tab) == ("28.5", "29.4")
    expect tab.texts(css(".stop-title")) == ["Full stay 8 h Stand 2"]
  })
}

test "a reload or Back doesn't put back a size without its type" with scenarios, test_tabs {
  play(() => {
    tab = three_stand_airport().ann.open_tab("/request")
    for model in ["Learjet 75", "Airbus A320"] { tab.type("Aircraft type", model) }
    type_size(tab, "35.8", "37.6")
    if each(true, false) {
      tab.reload()
    } else {
      tab.click("Stands")
      tab.back()
    }

    expect tab.value("Aircraft type") == "" and shown_size(tab) == ("", "")
    expect ["“Airbus A320", "35.8", "37.6”"].all(it => tab.has_text(css("#notices"), it))
  })
}

// ## Whatever anyone does

// Such as "Learjet 75, 15.6 × 17.7 m".
fn shown_aircraft(tab: BrowserTab) -> Text {
  (wingspan, length) = shown_size(tab)
  "{tab.value("Aircraft type")}, {wingspan} × {length} m"
}

test "whichever parts two people change, one of their aircraft is saved whole"
    with scenarios, test_tabs {
  set_time_limit(5m)
  play(() => {
    Airport { office, ann, .. } = three_stand_airport()
    id = book(ann, flying("Dassault Falcon 7X", 26.3, 23.4))
    tab = ann.open_tab("/bookings/{id}/change")
    match each(0..3) {
      0 => tab.type("Wingspan (m)", "26.5")
      1 => tab.type("Length (m)", "24.0")
      else => {
        tab.type("Aircraft type", "Falcon 7X with a tail")
        type_size(tab, "26.3", "25.0")
      }
    }

    hers = shown_aircraft(tab)
    other = each(
      flying("Dassault Falcon 8X", 26.3, 24.5),
      flying("Glider", 26.3, 23.4),
      flying("Dassault Falcon 7X", 27.0, 23.4),
    )
    change(office, id, other)
    theirs: Text = "{other.flight.model}, {other.visit.size.label()}"

    // A reload may put back what she typed.
    if each(false, true) { tab.reload() }
    save(tab)
    if tab.address() != "/bookings/{id}" {
      answer_conflicts(tab, () => each("Keep mine", "Use theirs"))
      save(tab)
    }

    expect tab.address() == "/bookings/{id}"
    expect [hers, theirs].any(it => saved_aircraft(ann, id).starts_with(it))
  })
}

// The two listed types, and then others. The first of those begins with a listed type's name.
const models: List<Text> = [
  "Learjet 75", "Boeing BBJ", "Boeing BBJ2", "Airbus A320", "Citation M2", "",
]

// The measures that somebody has given for each type. No two types have one in common, so one
// that's left over can be told. Those that were typed before any type are under "".
type Measures { given: Set<(Text, Text)>, count: Int = 0 }

fn Measures.of_listed_types() -> Measures {
  Measures {
    given: Set.of<(Text, Text)>([
      ("Learjet 75", "15.6"),
      ("Learjet 75", "17.7"),
      ("Boeing BBJ", "35.8"),
      ("Boeing BBJ", "33.7"),
    ]),
  }
}

fn Measures.give(edit self, model: Str) -> Meters {
  @count += 1
  measure = Meters.of(sizes.Tenths.units(200 + @count)) else never
  @given.add((model, "{measure}"))
  measure
}

test "after any steps, a form's size is blank or was given for the type that it shows"
    with scenarios, test_tabs {
  set_time_limit(5m)
  play(() => {
    Airport { office, ann, .. } = three_stand_airport()
    var rng = random.new(u64(each(0..12))), measures = Measures.of_listed_types()
    id = book(
      ann,
      flying("Citation M2", measures.give("Citation M2"), measures.give("Citation M2")),
    )
    tab = ann.open_tab(if rng.below(2) == 0 { "/request" } else { "/bookings/{id}/change" })
    for _ in 0..20 {
      (before, model) = (tab.value("Aircraft type"), models[rng.below(models.size)])
      match rng.below(9) {
        0 | 1 | 2 => {
          (wingspan, length) = shown_size(tab)
          if before.is_empty() {
            for measure in [wingspan, length] { measures.given.add((model, measure)) }
          }

          tab.type("Aircraft type", model)
          if model == "Learjet 75" and rng.below(2) == 0 { tab.click(css("[role=option]")) }
          tab.focus("Registration")
        }
        3 | 4 => type_size(tab, "{measures.give(before)}", "{measures.give(before)}")
        5 => tab.type(["Wingspan (m)", "Length (m)"][rng.below(2)], "{measures.give(before)}")
        6 => tab.reload()
        7 => {
          tab.click("Stands")
          tab.back()
        }
        else => {
          if model.is_empty() { continue }
          change(office, id, flying(model, measures.give(model), measures.give(model)))
          wait(15s)
        }
      }

      (wingspan, length) = shown_size(tab)
      for measure in [wingspan, length] {
        expect measure.is_empty() or measures.given.has((tab.value("Aircraft type"), measure))
      }
    }
  })
}

// ## A size that can't be taken

const round_up = "Round this up to one decimal."
const out_of_range = "Enter from 1 to 99.9 meters, such as 19.6."

// What the field is marked with, which a screen reader has to be told too.
fn mark(tab: BrowserTab, field: Str) -> Text? {
  if tab.attribute(field, "aria-invalid") != "true" { return none }
  tab.texts(css("#{tab.attribute(field, "aria-describedby") else never}")).first()
}

// A form with every field filled in, for an aircraft of 19.0 × 20.9 m.
fn filled_form(ann: TestClient, is_change: Bool) -> BrowserTab {
  if is_change {
    return ann.open_tab("/bookings/{book(ann, flying("Jet", 19.0, 20.9))}/change")
  }

  tab = ann.open_tab("/request")
  fill_in(tab, "SX-ANN", "02T10:00", "02T18:00", Dimensions { wingspan: 19.0, length: 20.9 })
  tab
}

test "a size that can't be taken is marked with what to type, until it's mended"
    with scenarios, test_tabs {
  play(() => {
    (is_change, field, typed, advice) = each(
      (false, "Wingspan (m)", "19.65", round_up),
      (false, "Wingspan (m)", "19.60", round_up),
      (false, "Wingspan (m)", "120", out_of_range),
      (true, "Length (m)", "28.65", round_up),
    )
    tab = filled_form(three_stand_airport().ann, is_change)
    tab.type(field, typed)
    tab.press("tab")
    expect mark(tab, field) == advice
    expect tab.texts(css(".answer p"))
      == ["Correct the size that's marked, and you'll see what's free."]

    tab.type(field, "19.7")
    expect mark(tab, field) is none and tab.count(css(".field-error")) == 0
    expect tab.texts(css(".stop .stand-sign")) == ["Stand 1"]
  })
}

// Each way to write a size, with the size that it's taken for or else what the field says.
fn ways_to_write_sizes() -> List<(Text, Text)> {
  var ways: List<(Text, Text)> = [(" 19.6 ", "19.6")]
  for junk in ["19 m", "wide", "-19", "19.6.1", "1,000.5", ".", "NaN", "1e400", "9".repeat(40)] {
    ways.push((junk, out_of_range))
  }

  for whole in [0, 1, 19, 99, 120] {
    for point in [".", ","] {
      for (decimals, tenths) in [("", 0), ("6", 6), ("65", 7), ("95", 10)] {
        // The size in tenths of a meter, once it's rounded up.
        rounded = whole * 10 + tenths
        outcome: Text = if not (10 <= rounded <= 999) {
          out_of_range
        } else if decimals.size > 1 {
          round_up
        } else {
          "{whole}.{tenths}"
        }

        ways.push(("{whole}{point}{decimals}", outcome))
      }
    }
  }

  ways
}

test "however a size is written, the form answers for that size or says what to type"
    with scenarios, test_tabs {
  set_time_limit(3m)
  play(() => {
    ann = three_stand_airport().ann
    (is_change, field) = each((false, "Length (m)"), (true, "Wingspan (m)"))
    tab = filled_form(ann, is_change)
    for (typed, outcome) in ways_to_write_sizes() {
      tab.type(field, typed)
      tab.press("tab")
      if sizes.Tenths.read(outcome) is some(meters) {
        expect mark(tab, field) is none
        expect tab.texts(css(".stop .stand-sign")) == if meters < 20.0 { ["Stand 1"] } else { [] }
        expect meters < 20.0 or tab.is_visible("No stand here is large enough for this aircraft.")
      } else {
        expect mark(tab, field) == outcome and tab.has_text(css(".answer"), "Correct the size")
      }
    }
  })
}

test "a time that can't be read is named as the reason for no offer" with scenarios, test_tabs {
  play(() => {
    tab = filled_form(three_stand_airport().ann, each(false, true))
    (field, name) = each(("Arrival", "arrival"), ("Departure", "departure"))

    // A browser gives a blank for a date such as 31 February.
    tab.type("{field} (Greek time)", each("20277-03-02T10:00", ""))
    expect tab.texts(css(".answer p"))
      == ["Enter the {name} as a real date and time, and you'll see what's free."]
  })
}
