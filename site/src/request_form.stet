// The parts of the form that asks for a stand: what the agent types, and the answer beside it.
import calls
import editing { Draft }
import icons { Icon }
import time
import widgets/combobox { Combobox }
import ../../share/airport_time
import ../../share/plan { Plan }
import ../../share/request { Aircraft, RequestForm, Visit }
import ../../share/sizes { Meters }
import ../../src/offers { Quote }
import ../../src/schedule
import ../../src/stands { ListedStand }
import ./aircraft_types
import ./airports
import ./chart { Chart, Legend }
import ./itinerary { Itinerary, KindBadge }
import ./layout { Field }
import ./not_on_stand { NotOnStandBox }

// This is none until the size and both times can be read.
pub fn visit_in(request: Draft<RequestForm>) -> Visit? {
  Visit {
    size: try request.aircraft[0].size.value(),
    arrival: try request.arrival.value(),
    departure: try request.departure.value(),
  }
}

// What the agent has to do before there's a visit to ask about.
fn what_is_lacking(request: Draft<RequestForm>) -> Text {
  size = request.aircraft[0].size
  if advice_on(size.wingspan) is not none or advice_on(size.length) is not none {
    "Correct the size that's marked"
  } else if size.value() is none {
    "Enter the aircraft's size and its times"
  } else if request.arrival.value() is none {
    "Enter the arrival as a real date and time"
  } else {
    "Enter the departure as a real date and time"
  }
}

// `children` goes under the aircraft's fields.
pub view RequestFields(edit request: Draft<RequestForm>, children: view()) {
  <div class="field-pairs">
    <div class="both">
      <Field
        label="Registration"
        value={edit @request.flight.registration}
        class="capitals"
        required
        autocomplete="off"
      />
    </div>
    <div class="both">
      <div
        class="field-pairs"
        role="group"
        aria-label="Aircraft"
        form-part={edit @request.aircraft}
      >
        // allow(old-index): the list only ever has this one.
        <AircraftFields aircraft={edit @request.aircraft[0]}/>
        children()
      </div>
    </div>
    <div class="both">
      <Field
        label="Arrival (Greek time)"
        value={edit @request.arrival}
        type="datetime-local"
        required
      />
    </div>
    <div class="both">
      <Field
        label="Departure (Greek time)"
        value={edit @request.departure}
        type="datetime-local"
        required
      />
    </div>
    <label class="both">
      "Note (optional)"
      <textarea value={edit @request.flight.note}></textarea>
    </label>
  </div>
}

// A size goes when its type does. If it stayed, a larger aircraft could be booked at a smaller
// one's size.
view AircraftFields(edit aircraft: Draft<Aircraft>) {
  live typed = @aircraft.model.text()

  // The wingspan and length that were there before any type. They're only kept until the agent
  // picks a type or leaves its field, and come back if the name reads as a listed one on the way.
  var typed_first: (Text, Text)? = none

  fn retype(model: Str) {
    if @typed.is_blank() {
      @typed_first = (@aircraft.size.wingspan.text(), @aircraft.size.length.text())
    }

    (size_before, listed_size) = (aircraft_types.size_of(@typed), aircraft_types.size_of(model))
    editing.enter(edit @aircraft.model, model)
    if listed_size is some(size) {
      if size != size_before { @aircraft.size.set(size) }
    } else {
      (wingspan, length) = @typed_first else ("", "")
      enter_meters(edit @aircraft.size.wingspan, wingspan)
      enter_meters(edit @aircraft.size.length, length)
    }
  }

  <div class="both">
    <label>
      "Aircraft type"
      <Combobox
        text={@typed}
        options={aircraft_types.like(@typed)}
        form-part={edit @aircraft.model}
        required
        on.input={retype(value)}
        on.blur={@typed_first = none}
        on.pick={
          @typed_first = none
          @aircraft.set(Aircraft { model: value.name, size: value.size })
        }
      >
        view row(option) {
          {option.name} <span class="muted end">" {option.size.label()}"</span>
        }
      </Combobox>
    </label>
  </div>
  <MetersField name="wingspan" label="Wingspan (m)" meters={edit @aircraft.size.wingspan}/>
  <MetersField name="length" label="Length (m)" meters={edit @aircraft.size.length}/>
}

// After a reload or Back, the page would fill in a field that's tied to the draft, but not the
// type's, and so give one type's size to another. It only quotes what a handler has stored.
view MetersField(name: Literal, label: Str, edit meters: Draft<Meters>) {
  live advice = advice_on(@meters)

  // The form would only mark it when it's sent, and there's nothing to send without a size.
  <div>
    <label>
      {label}
      <input
        value={@meters.text()}
        form-part={edit @meters}
        on.input={enter_meters(edit @meters, value)}
        inputmode="decimal"
        required
        aria-invalid={if @advice is not none { "true" }}
        aria-describedby={if @advice is not none { "{name}-advice" }}
      />
    </label>
    if @advice is some(words) {
      <small id="{name}-advice" class="field-error">{words}</small>
    }
  </div>
}

fn enter_meters(edit meters: Draft<Meters>, typed: Str) {
  editing.enter(edit meters, with_point(typed), shown: typed)
}

// Greeks write a decimal comma.
fn with_point(typed: Str) -> Text { typed.trim().replace(",", ".") }

// What to type instead, if the field has something that can't be taken.
fn advice_on(meters: Draft<Meters>) -> Text? {
  if meters.text().is_blank() or meters.value() is not none { return none }

  // It's only the decimals that are wrong if it's in range once it's rounded up.
  if with_point(meters.text()).to_float() is some(number) and 0.9 < number <= 99.9 {
    "Round this up to one decimal."
  } else {
    "Enter from 1 to 99.9 meters, such as 19.6."
  }
}

view AirportPicker(edit request: Draft<RequestForm>) {
  live typed = @request.flight.waits_at.text()

  <div>
    <label>
      "Where will it wait?"
      <Combobox
        text={@typed}
        options={airports.like(@typed)}
        form-part={edit @request.flight.waits_at}
        on.input={editing.enter(edit @request.flight.waits_at, value)}
        on.pick={editing.enter(edit @request.flight.waits_at, value)}
      >
        view row(airport) { {airport} }
      </Combobox>
    </label>
    <small class="muted">"You arrange parking with that airport yourself."</small>
  </div>
}

// `children` is the button that accepts the offer. `is_held` says that the booking has it already.
pub view Answer(
  edit request: Draft<RequestForm>,
  quote: Quote?,
  all_stands: List<ListedStand>,
  is_held: Bool = false,
  children: view(),
) {
  <div class="stack answer" aria-live="polite">
    if visit_in(@request) is none {
      <div class="placeholder">
        <Icon name={icons.square_parking}/>
        <p class="muted">"{what_is_lacking(@request)}, and you'll see what's free."</p>
      </div>
    } else if quote?.offer is some(plan) {
      if is_held { <h2>"What you have now"</h2> } else { <OfferHeading plan={plan}/> }
      <Itinerary plan={plan} stands={all_stands} waits_at={@request.flight.waits_at.text()}/>
      if plan is :drop_and_go(_) { <AirportPicker request={edit @request}/> }
      if quote?.frees_stand is some(stand_id) {
        <NotOnStandBox stand_id={stand_id} all_stands={all_stands}/>
      }
      <div class="row">children()</div>
    } else if quote is some(refused) {
      <hgroup><h2>"Nothing to offer"</h2><p>{refused.refusal}</p></hgroup>
      if not refused.nearby.is_empty() {
        <NearbyTimes request={edit @request} nearby={refused.nearby}/>
      }
    } else {
      <p class="muted">"Looking for a stand…"</p>
    }
  </div>
}

// Choosing one only fills in its times, so that the agent sees its stops before accepting.
view NearbyTimes(edit request: Draft<RequestForm>, nearby: List<Plan>) {
  <h3>"The nearest times that work"</h3>
  <ul class="list">
    for plan in nearby key plan.stay() {
      stay = plan.stay()
      <li>
        <KindBadge plan={plan}/>
        <div>{airport_time.from_to(stay)}</div>
        <button
          type="button"
          aria-label="Use {airport_time.from_to(stay)}"
          on.click={
            @request.arrival.set(airport_time.local(stay.start))
            @request.departure.set(airport_time.local(stay.end))
          }
        >
          "Use these times"
        </button>
      </li>
    }
  </ul>
}

view OfferHeading(plan: Plan) {
  <hgroup>
    if plan is :full_stay(_) {
      <h2>"Park for the whole stay"</h2>
      <p>"It isn't yours until you accept it."</p>
    } else {
      <h2>"Drop and go"</h2>
      <p>
        "No stand is free throughout, but these two stops are. You get both or neither, and can convert if a full stay opens."
      </p>
    }
  </hgroup>
}

// Shows why the offer is what it is.
pub view StandsThatFit(visit: Visit, offer: Plan?) {
  live day_count = time.days_between(visit.arrival.date, visit.departure.date) + 1
  live latest = Server.schedule.days(visit.arrival.date, @day_count.clamp(1, 32))
  live shown = calls.keep_previous(@latest)

  if @shown.value is some(days) {
    lanes = days.lanes.filter(lane => visit.size.fits_in(lane.stand.largest))
    if not lanes.is_empty() {
      <div class="stack">
        <h3>"The stands that this aircraft fits"</h3>
        <Chart lanes={lanes} window={days.window} offer={offer}/>
        <Legend
          shows_taken={lanes.any(lane => lane.blocks.any(it => it.use is :taken))}
          shows_offer={offer is not none}
        />
      </div>
    }
  }
}
