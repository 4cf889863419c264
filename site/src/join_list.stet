// The part of a form that joins the waiting list for the times that were typed.
import router
import widgets/combobox { Combobox }
import widgets/toasts
import ../../src/entries
import ../../src/offers { Quote }
import ./airports

pub fn lacks_full_stay(quote: Quote?) -> Bool {
  quote is some(answer) and answer.offer is not some(:full_stay(_))
}

// `children` is the button that joins. The airport is asked for afresh, since naming it here agrees
// to a pair.
pub view JoinList(edit waits_at: Text, remark: Str, children: view()) {
  <div class="card stack">
    <hgroup>
      <h3>"Wait for these times"</h3>
      <p>
        "If room opens, it's booked for whoever asked first, and their agency is mailed. {remark}"
      </p>
    </hgroup>

    // Enter would send the form, which accepts the offer above.
    <div on.keydown.enter={event.prevent_default()}>
      <label>
        "To take two short stops meanwhile, say where it would wait (optional)"
        <Combobox
          name="waits_at"
          text={@waits_at}
          options={airports.like(@waits_at)}
          on.input={@waits_at = value}
          on.pick={@waits_at = value}
        >
          view row(airport) { {airport} }
        </Combobox>
      </label>
    </div>
    <div class="row">children()</div>
  </div>
}

// An entry is served at once if its room is already open.
pub fn show_new_entry(id: Str) {
  entry = await Server.entries.one(id)
  toasts.show(
    if entry.ending?.outcome == :served {
      "There was room after all, so it's booked."
    } else {
      "It's on the waiting list."
    },
    kind: :success,
  )

  if entry.booking_id is some(booking_id) {
    router.push("/bookings/{booking_id}")
  } else {
    router.push("/waiting")
  }
}
