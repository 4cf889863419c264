// One booking: its stops, what can be done about them, and its history.
import calls
import icons { Icon }
import widgets/dialog
import widgets/toasts
import ../../share/airport_time
import ../../share/plan { Stop }
import ../../src/bookings { HistoryLine, Phase, Reservation, Summary }
import ../../src/entries { ListedEntry }
import ../../src/parking
import ../../src/stands { ListedStand }
import ../../src/waiting
import ./itinerary { Itinerary, KindBadge }
import ./join_list
import ./layout { Field, Shell }
import ./move_dialog { MoveButton }
import ./not_on_stand { NotOnStandBox }
import ./waiting_screen { WaitingFor, WithdrawButton }

view BookingScreen(id: Text) at "/bookings/{id}" in Shell {
  live details = await Server.bookings.one(id)
  live all_stands = await Server.stands.list()
  live summary = @details.summary
  live plan = @summary.reservation.plan
  live is_open = @summary.phase is not :departed | :canceled
  live is_waiting = @details.entry is some(entry) and entry.ending is none

  <title>{@summary.flight.registration}</title>
  <header>
    <hgroup>
      <div class="row">
        <h1>{@summary.flight.registration}</h1>
        <KindBadge plan={@plan}/>
        <PhaseLabel phase={@summary.phase}/>
      </div>
      <p>"{@summary.flight.model} · {@summary.reservation.size.label()} · {@summary.agency}"</p>
    </hgroup>
    if @is_open {
      <div class="row">
        <a class="button" href="/bookings/{id}/change">"Change"</a>
        if not @details.moves.is_empty() {
          <MoveButton
            reservation={@summary.reservation}
            moves={@details.moves}
            all_stands={@all_stands}
          />
        }
        <CancelButton
          summary={@summary}
          frees_stand={@details.frees_stand}
          all_stands={@all_stands}
        />
      </div>
    }
  </header>
  if @details.opening is some(opening) {
    <Opening summary={@summary} opening={opening} all_stands={@all_stands}/>
  } else if @plan is :drop_and_go(_) and @summary.phase is :expected and not @is_waiting {
    <WaitForFullStay reservation={@summary.reservation}/>
  }
  <div class.struck={@summary.phase is :canceled}>
    <Itinerary plan={@plan} stands={@all_stands} waits_at={@summary.flight.waits_at}/>
  </div>
  if @details.entry is some(entry) { <EntrySection entry={entry}/> }
  if not @summary.flight.note.is_blank() {
    <section><h2>"Note"</h2><p class="note">{@summary.flight.note}</p></section>
  }
  <section>
    <h2>"History"</h2>
    <ul class="list history">
      for i, line in @details.history key i {
        <HistoryRow line={line} all_stands={@all_stands}/>
      }
    </ul>
  </section>
}

pub view PhaseLabel(phase: Phase) {
  <span
    class="status"
    class.success={phase is :on_stand}
    class.warning={phase is :away}
    class.danger={phase is :canceled}
  >
    {phase.label}
  </span>
}

// Says that a pair of short stops could become a full stay, and lets the person take it.
pub view Opening(summary: Summary, opening: Stop, all_stands: List<ListedStand>) {
  live decision = calls.deciding_on(summary.reservation)
  live registration = summary.flight.registration

  <div class="opening">
    <Icon name={icons.square_parking}/>
    <p>
      <strong>"A full stay has opened for {@registration}"</strong>
      <span>
        "Stand {itinerary.stand_name(all_stands, opening.stand_id)}, {airport_time.from_to(opening.period)}. If someone takes it first, you keep both stops."
      </span>
    </p>
    <button
      class="primary"
      aria-label="Convert {@registration} to a full stay"
      on.click={
        await Server.parking.convert(@decision.seen)
        toasts.show("{@registration} now has a full stay.", kind: :success)
      }
    >
      "Convert to a full stay"
    </button>
  </div>
}

view WaitForFullStay(reservation: Reservation) {
  live decision = calls.deciding_on(reservation)

  <div class="row">
    <p class="muted">
      "Both stops are reserved. If a full stay opens and nobody is waiting for it, you can convert to it here."
    </p>
    <button
      on.click={
        id = await Server.waiting.for_full_stay(@decision.seen)
        await join_list.show_new_entry(id)
      }
    >
      "Wait for the full stay"
    </button>
  </div>
}

view EntrySection(entry: ListedEntry) {
  <section class="entry">
    <h2>"Waiting list"</h2>
    <ul class="list">
      <li>
        <div class="lines">
          <WaitingFor entry={entry}/>
          <small>
            "{entry.person} joined on {airport_time.day_and_clock(entry.joined_at)} · "
            if entry.ending is some(ending) {
              "{ending.outcome.label} on {airport_time.day_and_clock(ending.time)}"
            } else {
              "Lapses on {airport_time.day_and_clock(entry.lapses_at)}"
            }
          </small>
        </div>
        if entry.ending is none { <WithdrawButton entry={entry}/> }
      </li>
    </ul>
    if entry.ending is none {
      <p class="muted">
        "Canceling the booking, or giving it new times or a new size, ends this entry."
      </p>
    }
  </section>
}

view CancelButton(summary: Summary, frees_stand: Text?, all_stands: List<ListedStand>) {
  live decision = calls.deciding_on(summary.reservation)
  var is_asking = false

  <button on.click={@is_asking = true}>"Cancel booking"</button>
  if @is_asking {
    <dialog.AlertDialog aria-label="Cancel this booking?" on.close={@is_asking = false}>
      <h2>"Cancel {summary.flight.registration}'s booking?"</h2>
      <form on.submit={await Server.parking.cancel(@decision.seen, form)}>
        <p>
          if summary.reservation.plan is :full_stay(_) {
            "The stand goes"
          } else {
            "Both short stops go"
          }
          " to the waiting list or to whoever asks next, and this can't be undone."
        </p>
        if frees_stand is some(stand_id) {
          <NotOnStandBox stand_id={stand_id} all_stands={all_stands}/>
        }
        <Field label="Reason (optional)" name="reason" autocomplete="off"/>
        <footer>
          <button type="button" on.click={@is_asking = false}>"Keep it"</button>
          <button class="danger">"Yes, cancel it"</button>
        </footer>
      </form>
    </dialog.AlertDialog>
  }
}

view HistoryRow(line: HistoryLine, all_stands: List<ListedStand>) {
  <li>
    <div>
      "{line.person} "
      match line.step {
        :booked => "booked it"
        :converted => "converted it"
        :changed => "changed it"
        :moved => "moved it"
        :canceled => "canceled it"
        :served => "asked for this, and it came from the waiting list"
      }
      <small>
        if line.step is :canceled {
          {line.reason}
        } else {
          "{itinerary.kind_of(line.plan)} · {itinerary.stands_of(all_stands, line.plan)} · {airport_time.from_to(line.plan.stay())}"
        }
      </small>
      if line.not_on_stand is some(stand_id) {
        <small>
          "{line.person} confirmed that the aircraft was not on stand {itinerary.stand_name(all_stands, stand_id)}"
        </small>
      }
    </div>
    <span class="muted">{airport_time.day_and_clock(line.time)}</span>
  </li>
}
