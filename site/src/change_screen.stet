// Changes a booking, with the same form that requested it.
import calls
import editing { Draft }
import router
import widgets/toasts
import ../../share/flight { Airport }
import ../../share/request { RequestForm }
import ../../src/changes
import ../../src/stands
import ../../src/waiting
import ./join_list { JoinList }
import ./layout { Shell }
import ./request_form { Answer, RequestFields, StandsThatFit }

view ChangeScreen(id: Text) at "/bookings/{id}/change" in Shell {
  live current = await Server.changes.current(id)
  live all_stands = await Server.stands.list()
  var draft = Draft.of(RequestForm(@current))
  var opened_with = @current.aircraft()
  var waits_at = ""
  live visit = request_form.visit_in(@draft)
  live quote = Server.changes.quote(id, @visit, @draft.flight.registration.text())
  live is_same_visit = @visit == @current.visit

  <title>"Change {@current.flight.registration}"</title>
  <header>
    <hgroup>
      <h1>"Change {@current.flight.registration}"</h1>
      <p>"You keep what you have until you save."</p>
    </hgroup>
    <button on.click={router.push("/bookings/{id}")}>"Leave it as it is"</button>
  </header>
  <form
    class="request"
    edits={edit @draft}
    key={id}
    on.submit={
      offer = @quote?.offer else return
      await Server.changes.save(id, offer, form)
      toasts.show("The change is saved.", kind: :success)
      router.push("/bookings/{id}")
    }
  >
    <div class="card">
      <RequestFields request={edit @draft}>
        if @current.aircraft() != @opened_with {
          <small class="both muted">
            "Now booked as {@current.flight.model} · {@current.visit.size.label()}"
          </small>
        }
      </RequestFields>
    </div>
    <div class="stack result">
      <Answer
        request={edit @draft}
        quote={@quote}
        all_stands={@all_stands}
        is_held={@is_same_visit}
      >
        <button class="primary">
          if @is_same_visit {
            "Save"
          } else if @quote?.offer is some(:drop_and_go(_)) {
            "Change to these two stops"
          } else {
            "Change to this full stay"
          }
        </button>
      </Answer>
      if not @is_same_visit and @visit is some(visit) {
        if visit.size == @current.visit.size and join_list.lacks_full_stay(@quote) {
          <JoinList
            waits_at={edit @waits_at}
            remark="You keep what you have meanwhile, and nothing else on this form is saved."
          >
            <button
              type="button"
              on.click={
                airport =
                  Airport.of(@waits_at) else fail calls.invalid("That airport's name is too long.")
                entry_id = await Server.waiting.for_other_times(id, visit, airport)
                await join_list.show_new_entry(entry_id)
              }
            >
              "Join the waiting list"
            </button>
          </JoinList>
        }
        <StandsThatFit visit={visit} offer={@quote?.offer}/>
      }
    </div>
  </form>
}
