// Where an officer logs one tray after another.
import editing { Draft }
import icons { Icon }
import ../../share/checkpoint { Lane }
import ../../src/airport
import ../../src/trays { TrayDetails }
import ./layout { Field, Shell }
import ./things_editor { ThingsEditor }

view LogTrayScreen() at "/trays/new" in Shell {
  live is_set_up = await Server.airport.is_set_up()

  <title>"Log a tray"</title>
  <hgroup>
    <h1>"Log a tray"</h1>
    <p>"List everything that was left together, however plain it is."</p>
  </hgroup>
  if @is_set_up {
    <LogTrayForm/>
  } else {
    <p class="empty">"An admin must set up the airport before a tray can be logged."</p>
  }
}

view LogTrayForm() {
  var last_number: Int? = none
  var last_lane: Lane? = none

  // An officer usually stays at one lane.
  var draft = Draft<TrayDetails>.blank().preset((edit new) => {
    if @last_lane is some(lane) { new.lane.set(lane) }
  })

  <form
    class="card long-form"
    edits={edit @draft}
    key={1}
    on.submit={
      @last_number = await Server.trays.log(form)
      @last_lane = @draft.lane.value()
      form.reset()
    }
  >
    <TrayFields tray={edit @draft} is_new={true}/>
    <footer><button class="primary">"Log tray"</button></footer>
    <div class="tag-notice" role="status">
      if @last_number is some(number) and @draft.objects.is_empty() {
        <p class="logged">
          <Icon name={icons.tag}/>
          <span>
            "Logged. Keep its things together, and write "
            <strong>"Tray {number}"</strong>
            " on the tag."
          </span>
        </p>
      }
    </div>
  </form>
}

pub view TrayFields(edit tray: Draft<TrayDetails>, is_new: Bool) {
  <div class="fields">
    <Field label="Lane" inputmode="numeric" value={edit @tray.lane} required/>
    <Field label="Shelf (optional)" placeholder="Such as B2" value={edit @tray.shelf}/>
  </div>
  if is_new {
    <label>
      <input type="checkbox" checked={edit @tray.found}/> "It was found earlier, not just now"
    </label>
  }
  if @tray.found.is_on() {
    <div class="fields">
      <Field label="Date found" type="date" value={edit @tray.found.date} required/>
      <Field label="Time found" type="time" value={edit @tray.found.time} required/>
    </div>
  }
  <h2>"What's in it?"</h2>
  <ThingsEditor things={edit @tray.objects} hint="A detail only its owner would know"/>
}
