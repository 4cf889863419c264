// A coordinator closes a stand, and first confirms what becomes of any bookings in the way.
import fields
import zone { LocalTime }
import extra/data_table
import widgets/dialog
import widgets/toasts
import ../../share/airport_time
import ../../src/clearing { Effect }
import ../../src/stands { ListedStand, Reason }
import ./itinerary
import ./layout { Field }
import ./not_on_stand { NotOnStandBox }

// `effects` doesn't follow the book, so it can't change as they read it. `refusals` counts the
// times that the server has found it out of date.
data Proposal {
  start: LocalTime,
  end: LocalTime,
  reason: Reason,
  effects: List<Effect>,
  refusals: Int = 0,
}

fn Proposal.times(self) -> Text {
  ends = [@start, @end].filter_map(airport_time.moment_at).map(airport_time.day_and_clock)
  ends.join(" – ")
}

pub view ClosureForm(stand: ListedStand, all_stands: List<ListedStand>) {
  var proposal: Proposal? = none
  var saved_count = 0

  fn propose(start: LocalTime, end: LocalTime, reason: Reason) {
    effects = await Server.stands.preview_closure(stand.id, start, end)
    proposed = Proposal { start, end, reason, effects }
    if effects.is_empty() { await save(proposed, []) } else { @proposal = proposed }
  }

  fn save(shown: Proposal, not_on_stand: List<Text>) {
    Proposal { start, end, reason, effects, refusals } = shown
    await Server.stands.close(stand.id, start, end, reason, effects, not_on_stand) catch error {
      if error.code != "effects_changed" { fail error }
      afresh = await Server.stands.preview_closure(stand.id, start, end)
      @proposal = Proposal { ..shown, effects: afresh, refusals: refusals + 1 }
      return
    }

    @proposal = none
    @saved_count += 1
    toasts.show("The closure is saved.", kind: :success)
  }

  <form key={@saved_count} on.submit={await propose(form)}>
    <div class="columns closure-times">
      <Field label="Closes (Greek time)" name="start" type="datetime-local" required/>
      <Field label="Reopens (Greek time)" name="end" type="datetime-local" required/>
    </div>
    <Field label="Reason, which agents will see" name="reason" required autocomplete="off"/>
    <button>"Close the stand"</button>
  </form>
  if @proposal is some(shown) {
    // A list that's shown afresh has a new dialog, so it opens at its top with no box ticked.
    <dialog.AlertDialog
      key={shown.refusals}
      class="closing"
      aria-label="Close this stand?"
      on.close={@proposal = none}
    >
      <div class="stack">
        <hgroup>
          <h2 tabindex="-1" autofocus>"Close stand {stand.details.name}?"</h2>
          <p>"{shown.reason} · {shown.times()}"</p>
        </hgroup>
        if shown.refusals > 0 {
          <p class="alert warning" role="alert">
            "Something has changed, so nothing was saved. This is what would happen now."
          </p>
        }
        <Effects effects={shown.effects} all_stands={all_stands}/>
        // allow(unchecked-edit): its only fields are boxes that start unticked.
        <form on.submit={await save(shown, form)}>
          for effect in shown.effects {
            stand_id = effect.frees_stand else continue
            <NotOnStandBox
              stand_id={stand_id}
              all_stands={all_stands}
              aircraft={effect.registration}
            />
          }
          <footer>
            <button type="button" on.click={@proposal = none}>"Go back"</button>
            <button class="danger">"Yes, close it"</button>
          </footer>
        </form>
      </div>
    </dialog.AlertDialog>
  }
}

data Row { effect: Effect }

Row is fields.Fields

view Effects(effects: List<Effect>, all_stands: List<ListedStand>) {
  live columns = [
    data_table.column("aircraft", "Aircraft", sortable: false, has_data: false),
    data_table.column("agency", "Agency", sortable: false, has_data: false),
    data_table.column("stops", "Has now (Greek time)", sortable: false, has_data: false),
    data_table.column("fate", "What would happen", sortable: false, has_data: false),
  ]
  live rows = effects.map(effect => Row { effect })
  live table = data_table.table(@rows, row => row.effect.id, @columns)
  live canceled = effects.count(it => it.fate is :canceled)
  live moved = effects.size - @canceled

  if effects.is_empty() {
    <p>"Nothing is in the way any longer."</p>
    return
  }
  <p>
    "{@moved.with_noun("booking", "bookings")} would move, and {@canceled} would be canceled."
    if @canceled > 0 {
      " Canceling can't be undone, and the agency's agents are mailed."
    }
  </p>
  <data_table.Table table={@table} label="Bookings in the way">
    view cell(row, field) {
      <Cell effect={row.effect} field={field} all_stands={all_stands}/>
    }
  </data_table.Table>
  if @table.page_count > 1 { <data_table.Footer table={@table}/> }
}

view Cell(effect: Effect, field: Str, all_stands: List<ListedStand>) {
  match field {
    "aircraft" => <span class="registration">{effect.registration}</span>
    "agency" => "{effect.agency}"
    "stops" => {
      <div class="lines">
        for (part, stop) in effect.plan.parts() key part {
          name = itinerary.stand_name(all_stands, stop.stand_id)
          <span>"{part.label} on stand {name}: {airport_time.from_to(stop.period)}"</span>
        }
      </div>
    }
    else => {
      if effect.fate is :moved(plan) {
        <div class="lines">
          for (part, stop) in plan.parts() if not effect.plan.has(stop) key part {
            name = itinerary.stand_name(all_stands, stop.stand_id)
            <span>"{part.label} moves to stand {name}"</span>
          }
        </div>
      } else {
        <span class="status danger">"Canceled"</span>
      }
    }
  }
}
