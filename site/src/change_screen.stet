// Changes a booking, with the same form that requested it.
import editing { Draft }
import router
import widgets/toasts
import ../../src/changes
import ../../src/stands
import ./layout { Shell }
import ./request_form { Answer, RequestFields, StandsThatFit }

view ChangeScreen(id: Text) at "/bookings/{id}/change" in Shell {
  live current = await Server.changes.current(id)
  live all_stands = await Server.stands.list()
  var draft = Draft.of(@current)
  live quote = Server.changes.quote(id, @draft.visit.value(), @draft.flight.registration.text())
  live is_same_visit = @draft.visit.value() == @current.visit

  <title>"Change {@current.flight.registration}"</title>
  <header>
    <hgroup>
      <h1>"Change {@current.flight.registration}"</h1>
      <p>"You keep what you have until you save."</p>
    </hgroup>
    <button on.click={router.push("/bookings/{id}")}>"Leave it as it is"</button>
  </header>
  <form
    class="request"
    edits={edit @draft}
    key={id}
    on.submit={
      offer = @quote?.offer else return
      await Server.changes.save(id, offer, form)
      toasts.show("The change is saved.", kind: :success)
      router.push("/bookings/{id}")
    }
  >
    <div class="card"><RequestFields request={edit @draft}/></div>
    <div class="stack result">
      <Answer
        request={edit @draft}
        quote={@quote}
        all_stands={@all_stands}
        is_held={@is_same_visit}
      >
        <button class="primary">
          if @is_same_visit {
            "Save"
          } else if @quote?.offer is some(:drop_and_go(_)) {
            "Change to these two stops"
          } else {
            "Change to this full stay"
          }
        </button>
      </Answer>
      if not @is_same_visit and @draft.visit.value() is some(visit) {
        <StandsThatFit visit={visit} offer={@quote?.offer}/>
      }
    </div>
  </form>
}
