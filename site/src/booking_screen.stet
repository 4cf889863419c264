// One booking: its stops, what can be done about them, and its history.
import calls
import icons { Icon }
import widgets/dialog
import widgets/toasts
import ../../share/airport_time
import ../../share/plan { Stop }
import ../../src/bookings { Entry, Phase, Reservation, Summary }
import ../../src/parking
import ../../src/stands { ListedStand }
import ./itinerary { Itinerary, KindBadge }
import ./layout { Field, Shell }
import ./move_dialog { MoveButton }
import ./not_on_stand { NotOnStandBox }

view BookingScreen(id: Text) at "/bookings/{id}" in Shell {
  live details = await Server.bookings.one(id)
  live all_stands = await Server.stands.list()
  live summary = @details.summary
  live plan = @summary.reservation.plan
  live is_open = @summary.phase is not :departed | :canceled

  <title>{@summary.flight.registration}</title>
  <header>
    <hgroup>
      <div class="row">
        <h1>{@summary.flight.registration}</h1>
        <KindBadge plan={@plan}/>
        <PhaseLabel phase={@summary.phase}/>
      </div>
      <p>"{@summary.flight.model} · {@summary.reservation.size.label()} · {@summary.agency}"</p>
    </hgroup>
    if @is_open {
      <div class="row">
        <a class="button" href="/bookings/{id}/change">"Change"</a>
        if not @details.moves.is_empty() {
          <MoveButton
            reservation={@summary.reservation}
            moves={@details.moves}
            all_stands={@all_stands}
          />
        }
        <CancelButton summary={@summary} due_on={@details.due_on} all_stands={@all_stands}/>
      </div>
    }
  </header>
  if @details.opening is some(opening) {
    <Opening summary={@summary} opening={opening} all_stands={@all_stands}/>
  } else if @plan is :drop_and_go(_) and @summary.phase is :expected {
    <p class="muted">
      "Both stops are reserved. If a full stay opens, you can convert to it here."
    </p>
  }
  <div class.struck={@summary.phase is :canceled}>
    <Itinerary plan={@plan} stands={@all_stands} waits_at={@summary.flight.waits_at}/>
  </div>
  if not @summary.flight.note.is_blank() {
    <section><h2>"Note"</h2><p class="note">{@summary.flight.note}</p></section>
  }
  <section>
    <h2>"History"</h2>
    <ul class="list history">
      for i, entry in @details.history key i {
        <HistoryRow entry={entry} all_stands={@all_stands}/>
      }
    </ul>
  </section>
}

pub view PhaseLabel(phase: Phase) {
  <span
    class="status"
    class.success={phase is :on_stand}
    class.warning={phase is :away}
    class.danger={phase is :canceled}
  >
    {phase.label}
  </span>
}

// Says that a pair of short stops could become a full stay, and lets the person take it.
pub view Opening(summary: Summary, opening: Stop, all_stands: List<ListedStand>) {
  live decision = calls.deciding_on(summary.reservation)
  live registration = summary.flight.registration

  <div class="opening">
    <Icon name={icons.square_parking}/>
    <p>
      <strong>"A full stay has opened for {@registration}"</strong>
      <span>
        "Stand {itinerary.stand_name(all_stands, opening.stand_id)}, {airport_time.from_to(opening.period)}. If someone takes it first, you keep both stops."
      </span>
    </p>
    <button
      class="primary"
      aria-label="Convert {@registration} to a full stay"
      on.click={
        await Server.parking.convert(@decision.seen)
        toasts.show("{@registration} now has a full stay.", kind: :success)
      }
    >
      "Convert to a full stay"
    </button>
  </div>
}

view CancelButton(summary: Summary, due_on: Text?, all_stands: List<ListedStand>) {
  live decision = calls.deciding_on(summary.reservation)
  var is_asking = false

  <button on.click={@is_asking = true}>"Cancel booking"</button>
  if @is_asking {
    <dialog.AlertDialog aria-label="Cancel this booking?" on.close={@is_asking = false}>
      <h2>"Cancel {summary.flight.registration}'s booking?"</h2>
      <form on.submit={await Server.parking.cancel(@decision.seen, form)}>
        <p>
          if summary.reservation.plan is :full_stay(_) {
            "The stand goes"
          } else {
            "Both short stops go"
          }
          " to whoever asks next, and this can't be undone."
        </p>
        if due_on is some(stand_id) {
          <NotOnStandBox stand_id={stand_id} all_stands={all_stands}/>
        }
        <Field label="Reason (optional)" name="reason" autocomplete="off"/>
        <footer>
          <button type="button" on.click={@is_asking = false}>"Keep it"</button>
          <button class="danger">"Yes, cancel it"</button>
        </footer>
      </form>
    </dialog.AlertDialog>
  }
}

view HistoryRow(entry: Entry, all_stands: List<ListedStand>) {
  <li>
    <div>
      "{entry.person} "
      match entry.step {
        :booked => "booked it"
        :converted => "converted it"
        :changed => "changed it"
        :moved => "moved it"
        :canceled => "canceled it"
        :served => "asked for this, and it came from the waiting list"
      }
      <small>
        if entry.step is :canceled {
          {entry.reason}
        } else {
          "{itinerary.kind_of(entry.plan)} · {itinerary.stands_of(all_stands, entry.plan)} · {airport_time.from_to(entry.plan.stay())}"
        }
      </small>
      if entry.not_on_stand is some(stand_id) {
        <small>
          "{entry.person} confirmed that the aircraft was not on stand {itinerary.stand_name(all_stands, stand_id)}"
        </small>
      }
    </div>
    <span class="muted">{airport_time.day_and_clock(entry.time)}</span>
  </li>
}
