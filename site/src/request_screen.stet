// An agent asks for a stand, sees what's on offer as they type, and accepts it.
import editing { Draft }
import router
import widgets/toasts
import ../../share/flight { Airport }
import ../../share/plan { Plan }
import ../../share/request { RequestForm }
import ../../src/agencies { ListedAgency }
import ../../src/offers
import ../../src/parking
import ../../src/stands
import ../../src/waiting
import ./join_list { JoinList }
import ./layout { Shell }
import ./request_form { Answer, RequestFields, StandsThatFit }

view RequestScreen() at "/request" in Shell {
  live own_agencies = await Server.agencies.list()
  live all_stands = await Server.stands.list()
  var draft = Draft<RequestForm>.blank().preset((edit new) => _ = new.aircraft.add())
  var chosen_agency = ""
  var waits_at = ""
  live agency_id = if @own_agencies is [only] { only.id } else { @chosen_agency }
  live visit = request_form.visit_in(@draft)
  live quote = Server.offers.quote(@visit, @draft.flight.registration.text(), @agency_id)

  fn book(offer: Plan, filled: RequestForm, agency_id: Text) {
    id = await Server.parking.book(offer, filled.request(), agency_id)
    toasts.show("It's booked.", kind: :success)
    router.push("/bookings/{id}")
  }

  fn join(filled: RequestForm, agency_id: Text, waits_at: Airport) {
    id = await Server.waiting.for_request(filled.request(), agency_id, waits_at)
    await join_list.show_new_entry(id)
  }

  <title>"Request a stand"</title>
  <h1>"Request a stand"</h1>
  <form
    class="request"
    edits={edit @draft}
    key={1}
    on.submit={
      offer = @quote?.offer else return
      await book(offer, form)
    }
  >
    <div class="card stack">
      <AgencyField own_agencies={@own_agencies} chosen={edit @chosen_agency}/>
      <RequestFields request={edit @draft}/>
    </div>
    <div class="stack result">
      <Answer request={edit @draft} quote={@quote} all_stands={@all_stands}>
        <button class="primary">
          if @quote?.offer is some(:drop_and_go(_)) {
            "Accept both stops"
          } else {
            "Book the full stay"
          }
        </button>
      </Answer>
      if @visit is not none and join_list.lacks_full_stay(@quote) {
        <JoinList waits_at={edit @waits_at} remark="An entry reserves nothing.">
          <button type="button" on.click={await join(form)}>"Join the waiting list"</button>
        </JoinList>
      }
      if @visit is some(visit) {
        <StandsThatFit visit={visit} offer={@quote?.offer}/>
      }
    </div>
  </form>
}

// Only a coordinator, who may be taking a request by phone, has a choice.
view AgencyField(own_agencies: List<ListedAgency>, edit chosen: Text) {
  if own_agencies is [only] {
    <input type="hidden" name="agency_id" value={only.id}/>
  } else {
    <label>
      "Agency"
      <select name="agency_id" value={edit @chosen} required>
        <option value="">
          if own_agencies.is_empty() { "Add one under People first" } else { "Choose one" }
        </option>
        for agency in own_agencies { <option value={agency.id}>{agency.name}</option> }
      </select>
    </label>
  }
}
