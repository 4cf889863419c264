// An agent asks for a stand, sees what's on offer as they type, and accepts it.
import editing { Draft }
import router
import widgets/toasts
import ../../share/request { Request }
import ../../src/agencies { ListedAgency }
import ../../src/offers
import ../../src/parking
import ../../src/stands
import ../../src/waiting
import ./join_list { JoinList }
import ./layout { Shell }
import ./request_form { Answer, RequestFields, StandsThatFit }

view RequestScreen() at "/request" in Shell {
  live own_agencies = await Server.agencies.list()
  live all_stands = await Server.stands.list()
  var draft = Draft<Request>.blank()
  var chosen_agency = ""
  var waits_at = ""
  live agency_id = if @own_agencies is [only] { only.id } else { @chosen_agency }
  live quote =
    Server.offers.quote(@draft.visit.value(), @draft.flight.registration.text(), @agency_id)

  <title>"Request a stand"</title>
  <h1>"Request a stand"</h1>
  <form
    class="request"
    edits={edit @draft}
    key={1}
    on.submit={
      offer = @quote?.offer else return
      id = await Server.parking.book(offer, form)
      toasts.show("It's booked.", kind: :success)
      router.push("/bookings/{id}")
    }
  >
    <div class="card stack">
      <AgencyField own_agencies={@own_agencies} chosen={edit @chosen_agency}/>
      <RequestFields request={edit @draft}/>
    </div>
    <div class="stack result">
      <Answer request={edit @draft} quote={@quote} all_stands={@all_stands}>
        <button class="primary">
          if @quote?.offer is some(:drop_and_go(_)) {
            "Accept both stops"
          } else {
            "Book the full stay"
          }
        </button>
      </Answer>
      if @draft.visit.value() is not none and join_list.lacks_full_stay(@quote) {
        <JoinList waits_at={edit @waits_at} remark="An entry reserves nothing.">
          <button
            type="button"
            on.click={
              id = await Server.waiting.for_request(form)
              await join_list.show_new_entry(id)
            }
          >
            "Join the waiting list"
          </button>
        </JoinList>
      }
      if @draft.visit.value() is some(visit) {
        <StandsThatFit visit={visit} offer={@quote?.offer}/>
      }
    </div>
  </form>
}

// Only a coordinator, who may be taking a request by phone, has a choice.
view AgencyField(own_agencies: List<ListedAgency>, edit chosen: Text) {
  if own_agencies is [only] {
    <input type="hidden" name="agency_id" value={only.id}/>
  } else {
    <label>
      "Agency"
      <select name="agency_id" value={edit @chosen} required>
        <option value="">
          if own_agencies.is_empty() { "Add one under People first" } else { "Choose one" }
        </option>
        for agency in own_agencies { <option value={agency.id}>{agency.name}</option> }
      </select>
    </label>
  }
}
