// Where a clerk says where the ticked things are going, and confirms it.
import widgets/dialog
import ../../share/destinations { Destination, Dispatch }
import ../../src/disposing { Lot }
import ./layout { Field }
import ./thing_icons { ThingLine }

// `lots` has things as they were when they were ticked, so that the server can refuse a change
// which the clerk may not have noticed. After a refusal, `on.refuse` should bring them up to date.
pub view DisposeButton(lots: [Lot], is_offered: Bool, on.confirm: Dispatch, on.refuse) {
  var is_open = false
  live count = lots.sum(lot => lot.objects.size)
  live things = @count.with_noun("thing", "things")

  fn confirm(dispatch: Dispatch) {
    await on.confirm(dispatch) catch e {
      if e.kind is :invalid { await on.refuse() }
      fail e
    }

    @is_open = false
  }

  if is_offered {
    <button class="primary" disabled={@count == 0} on.click={@is_open = true}>
      "Dispose of {@things}"
    </button>
  }
  if @is_open {
    <dialog.Dialog aria-label="Dispose of things" on.close={@is_open = false}>
      // allow(unchecked-edit): its fields start empty, and replace nothing.
      <form on.submit={await confirm(form)}>
        <h2>"Dispose of {@things}?"</h2>
        <div class="lots" role="group" aria-label="What's going" tabindex="0">
          for lot in lots key lot.tray_number {
            <h3>"Tray {lot.tray_number}"</h3>
            for object in lot.objects { <ThingLine thing={object}/> }
          }
        </div>
        <fieldset>
          <legend>"Where to?"</legend>
          for destination in Destination.all {
            <label>
              <input type="radio" name="destination" value={destination.name} required/>
              {destination.label}
            </label>
          }
        </fieldset>
        <Field label="Reference (optional)" name="reference"/>
        <p class="muted">"This can't be undone."</p>
        <footer>
          <button type="button" on.click={@is_open = false}>"Cancel"</button>
          <button class="danger" disabled={@count == 0}>"Record disposal"</button>
        </footer>
      </form>
    </dialog.Dialog>
  }
}
