// A coordinator edits one stand, closes it for a while, or takes it out of use.
import editing { Draft }
import widgets/toasts
import ../../share/airport_time
import ../../src/stands { ListedStand }
import ./closure_form { ClosureForm }
import ./layout { Shell }
import ./stands_screen { StandFields }

view StandScreen(id: Text) at "/stands/{id}" in Shell {
  live stand = await Server.stands.one(id)
  live all_stands = await Server.stands.list()

  <title>"Stand {@stand.details.name}"</title>
  <header>
    <hgroup>
      <h1>"Stand {@stand.details.name}"</h1>
      <p>
        if @stand.is_in_use {
          "It can't be shrunk or taken out of use under a booked aircraft. A closure moves or cancels what's in its way, once you confirm."
        } else {
          "This stand is out of use, so it's never offered."
        }
      </p>
    </hgroup>
    <button on.click={await Server.stands.set_in_use(id, not @stand.is_in_use)}>
      if @stand.is_in_use { "Take out of use" } else { "Put back in use" }
    </button>
  </header>
  <div class="columns stand-cards">
    <StandEditor stand={@stand}/>
    <Closures stand={@stand} all_stands={@all_stands}/>
  </div>
}

view StandEditor(stand: ListedStand) {
  var draft = Draft.of(stand.details)

  <form
    class="card"
    edits={edit @draft}
    key={stand.id}
    on.submit={
      await Server.stands.update(stand.id, form)
      toasts.show("The stand is saved.", kind: :success)
    }
  >
    <h2>"Size and shortest stop"</h2>
    <StandFields stand={edit @draft}/>
    <p class="muted">"A new shortest stop doesn't change the stops that are already booked."</p>
    <button class="primary">"Save"</button>
  </form>
}

view Closures(stand: ListedStand, all_stands: List<ListedStand>) {
  <div class="card stack">
    <h2>"Closures"</h2>
    if stand.closures.is_empty() {
      <p class="muted">"None are planned."</p>
    } else {
      <ul class="list">
        for closure in stand.closures {
          <li>
            <div>{closure.reason}<small>{airport_time.from_to(closure.period)}</small></div>
            <button
              aria-label="Remove {closure.reason}"
              on.click={await Server.stands.reopen(stand.id, closure.id)}
            >
              "Remove"
            </button>
          </li>
        }
      </ul>
    }
    <ClosureForm stand={stand} all_stands={all_stands}/>
  </div>
}
