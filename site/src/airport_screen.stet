// Where an admin sets up the airport.
import editing { Draft }
import widgets/toasts
import ../../src/airport
import ./layout { Field, Shell }
import ./times

view AirportScreen() at "/airport" in Shell {
  live about = await Server.airport.about()
  live time_now = await Server.airport.time_now()
  live zones = await Server.airport.time_zones()
  var draft = Draft.of(@about)

  <title>"Airport"</title>
  <h1>"Airport"</h1>
  <form
    class="card"
    edits={edit @draft}
    key={1}
    on.submit={
      await Server.airport.set_up(form)
      toasts.show("Saved", kind: :success)
    }
  >
    <Field label="Name" value={edit @draft.name} required/>
    <div>
      <label>
        "Time zone"
        <select value={edit @draft.time_zone} required>
          if @about.time_zone is none { <option value="">"Choose a time zone"</option> }
          for zone in @zones { <option value={zone}>{zone}</option> }
        </select>
      </label>
      if @about.time_zone is not none {
        <small class="muted">
          "By the saved zone, the airport's clock shows {times.full(@time_now)}."
        </small>
      }
    </div>
    <div>
      <label>
        "Where and when to collect things"
        <textarea value={edit @draft.directions} required></textarea>
      </label>
      <small class="muted">"A traveler is shown this once their things are found."</small>
    </div>
    <div>
      <Field
        label="Days to keep things"
        inputmode="numeric"
        value={edit @draft.holding_days}
        required
      />
      <small class="muted">
        "A tray is due to be cleared after this many whole days. A change applies to every tray."
      </small>
    </div>
    <footer><button class="primary">"Save"</button></footer>
  </form>
}
