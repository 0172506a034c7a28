// One tray, and the form that corrects it.
import calls
import editing { Draft }
import router
import widgets/dialog
import ../../src/trays { Owner, TrayRecord }
import ./disposal_note { DisposalNote }
import ./layout { Fact, Shell }
import ./log_tray_screen { TrayFields }
import ./thing_icons { ThingLine }
import ./times

view TrayScreen(number: Int) at "/trays/{number}" in Shell {
  live tray = await Server.trays.one(number)
  live details = @tray.details

  <title>"Tray {number}"</title>
  <header>
    <h1>"Tray {number}"</h1>
    <a class="button" href="/trays/{number}/edit">"Correct"</a>
    if @tray.owners.is_empty() and @tray.disposed.is_empty() { <DeleteButton tray={@tray}/> }
  </header>
  <dl class="facts">
    if @details.found is some(found) { <Fact label="Found">{times.full(found)}</Fact> }
    <Fact label="Lane">"{@details.lane}"</Fact>
    if not @details.shelf.is_blank() { <Fact label="Shelf">{@details.shelf}</Fact> }
    <Fact label="Logged by">{@tray.officer}</Fact>
  </dl>
  <ul class="tray-bin things" aria-label="Contents">
    for object in @details.objects {
      <li>
        <ThingLine thing={object}/>
        if @tray.owners.first_where(it => it.object_id == object.id) is some(owner) {
          <OwnerNote owner={owner}/>
        }
        if @tray.disposed.first_where(it => it.object_id == object.id) is some(disposed) {
          <DisposalNote disposed={disposed}/>
        }
      </li>
    }
  </ul>
}

view OwnerNote(owner: Owner) {
  <div class="two-lines owner">
    if owner.is_released {
      <span class="badge success">"Returned to claim {owner.claim_number}"</span>
    } else {
      <span class="badge warning">"Verified for claim {owner.claim_number}"</span>
    }
    <small>"{times.full(owner.at)}, by {owner.clerk}"</small>
  </div>
}

view DeleteButton(tray: TrayRecord) {
  live decision = calls.deciding_on(tray.details)

  <button
    on.click={
      detail = "Only do this if it was logged by mistake."
      if await dialog.confirm(
        "Delete tray {tray.number}?",
        detail: detail,
        accept: "Delete tray",
        is_destructive: true,
      ) {
        await Server.trays.delete(tray.number, @decision.seen)
        router.push("/trays")
      }
    }
  >
    "Delete"
  </button>
}

view CorrectTrayScreen(number: Int) at "/trays/{number}/edit" in Shell {
  live tray = await Server.trays.one(number)
  var draft = Draft.of(@tray.details)

  <title>"Correct tray {number}"</title>
  <h1>"Correct tray {number}"</h1>
  <form
    class="card long-form"
    edits={edit @draft}
    key={number}
    on.submit={
      await Server.trays.correct(number, form)
      router.return_to("/trays/{number}")
    }
  >
    <TrayFields tray={edit @draft} is_new={false}/>
    <footer>
      <button type="button" on.click={router.return_to("/trays/{number}")}>"Cancel"</button>
      <button class="primary">"Save"</button>
    </footer>
  </form>
}
