// A coordinator moves a stop to another stand, as to open a full stay or to clear one for repairs.
import calls
import widgets/dialog
import ../../share/airport_time
import ../../src/bookings { Move, Reservation }
import ../../src/parking
import ../../src/stands { ListedStand }

pub view MoveButton(reservation: Reservation, moves: List<Move>, all_stands: List<ListedStand>) {
  live decision = calls.deciding_on(reservation)
  var is_choosing = false

  <button on.click={@is_choosing = true}>"Move stand"</button>
  if @is_choosing {
    <dialog.Dialog aria-label="Move to another stand" on.close={@is_choosing = false}>
      <div class="stack">
        <hgroup>
          <h2>"Move to another stand"</h2>
          <p>
            "The times stay as they are, so a stand has to be free, be large enough, and allow a stop of this length."
          </p>
        </hgroup>
        for move in moves key move.part {
          <h3>"{move.part.label}, {airport_time.from_to(move.period)}"</h3>
          <div class="row">
            if move.stand_ids.is_empty() {
              <span class="muted">"No other stand can take this stop."</span>
            }
            for stand in all_stands if move.stand_ids.has(stand.id) {
              <button
                aria-label="{move.part.label} to stand {stand.details.name}"
                on.click={
                  await Server.parking.move(@decision.seen, move.part, stand.id)
                  @is_choosing = false
                }
              >
                <span class="stand-sign">{stand.details.name}</span>
                {stand.details.largest.label()}
              </button>
            }
          </div>
        }
        <div class="row"><button class="end" on.click={@is_choosing = false}>"Close"</button></div>
      </div>
    </dialog.Dialog>
  }
}
