// The box that has to be ticked to give up a stop that's under way.
import ../../src/stands { ListedStand }
import ./itinerary

// A tick is about one stand at one time, so it isn't kept for another stand, or through a reload.
pub view NotOnStandBox(
  stand_id: Str,
  all_stands: List<ListedStand>,
  aircraft: Str = "This aircraft",
) {
  <div class="alert warning">
    <div class="stack">
      <p>"{aircraft} is due on its stand now, and the next one could be sent there."</p>
      <label>
        <input
          type="checkbox"
          name="not_on_stand"
          value={stand_id}
          key={stand_id}
          data-never-store=""
        />
        "The aircraft is not on stand {itinerary.stand_name(all_stands, stand_id)}"
      </label>
    </div>
  </div>
}
