// One tray, and the form that corrects it.
import calls
import editing { Draft }
import router
import widgets/dialog
import ../../share/things { Thing }
import ../../src/disposing { Lot }
import ../../src/trays { Owner, TrayRecord }
import ./disposal_note { DisposalNote }
import ./dispose_dialog { DisposeButton }
import ./layout { Fact, Shell }
import ./log_tray_screen { TrayFields }
import ./thing_icons { ThingLine }
import ./times

view TrayScreen(number: Int) at "/trays/{number}" in Shell {
  live tray = await Server.trays.one(number)
  live details = @tray.details

  <title>"Tray {number}"</title>
  <header>
    <h1>"Tray {number}"</h1>
    <a class="button" href="/trays/{number}/edit">"Correct"</a>
    if @tray.owners.is_empty() and @tray.disposed.is_empty() { <DeleteButton tray={@tray}/> }
  </header>
  <dl class="facts">
    if @details.found is some(found) { <Fact label="Found">{times.full(found)}</Fact> }
    <Fact label="Lane">"{@details.lane}"</Fact>
    if not @details.shelf.is_blank() { <Fact label="Shelf">{@details.shelf}</Fact> }
    <Fact label="Logged by">{@tray.officer}</Fact>
  </dl>
  <Contents tray={@tray}/>
}

view Contents(tray: TrayRecord) {
  var ticked = List<Thing>()
  live free = free_objects(tray)
  live lot = Lot { tray_number: tray.number, objects: @ticked }

  fn is_ticked(object: Thing) -> Bool { @ticked.any(it => it.id == object.id) }

  fn tick(object: Thing, is_on: Bool) {
    @ticked.retain(it => it.id != object.id)
    if is_on { @ticked.push(object) }
  }

  <ul class="tray-bin things" aria-label="Contents">
    for object in tray.details.objects {
      <li>
        if tray.may_dispose and (@free.has(object) or is_ticked(object)) {
          <label class="pick">
            <input
              type="checkbox"
              aria-label="Tick {object.name()}"
              checked={is_ticked(object)}
              on.change={tick(object, checked)}
            />
            <ThingLine thing={object}/>
          </label>
        } else {
          <ThingLine thing={object}/>
        }
        if tray.owners.first_where(it => it.object_id == object.id) is some(owner) {
          <OwnerNote owner={owner}/>
        }
        if tray.disposed.first_where(it => it.object_id == object.id) is some(disposed) {
          <DisposalNote disposed={disposed}/>
        }
      </li>
    }
  </ul>
  <div class="dispose-bar">
    <DisposeButton
      lots={[@lot]}
      is_offered={tray.may_dispose and not @free.is_empty()}
      on.confirm={
        await Server.disposing.dispose(@lot, value)
        @ticked.clear()
      }
      on.refuse={
        latest = await Server.trays.one(tray.number)
        @ticked = free_objects(latest).filter(it => is_ticked(it))
      }
    />
  </div>
}

fn free_objects(tray: TrayRecord) -> List<Thing> {
  taken = tray.owners.map(it => it.object_id) + tray.disposed.map(it => it.object_id)
  tray.details.objects.filter(object => not taken.has(object.id))
}

view OwnerNote(owner: Owner) {
  <div class="two-lines owner">
    if owner.is_released {
      <span class="badge success">"Returned to claim {owner.claim_number}"</span>
    } else {
      <span class="badge warning">"Verified for claim {owner.claim_number}"</span>
    }
    <small>"{times.full(owner.at)}, by {owner.clerk}"</small>
  </div>
}

view DeleteButton(tray: TrayRecord) {
  live decision = calls.deciding_on(tray.details)

  <button
    on.click={
      detail = "Only do this if it was logged by mistake."
      if await dialog.confirm(
        "Delete tray {tray.number}?",
        detail: detail,
        accept: "Delete tray",
        is_destructive: true,
      ) {
        await Server.trays.delete(tray.number, @decision.seen)
        router.push("/trays")
      }
    }
  >
    "Delete"
  </button>
}

view CorrectTrayScreen(number: Int) at "/trays/{number}/edit" in Shell {
  live tray = await Server.trays.one(number)
  var draft = Draft.of(@tray.details)

  <title>"Correct tray {number}"</title>
  <h1>"Correct tray {number}"</h1>
  <form
    class="card long-form"
    edits={edit @draft}
    key={number}
    on.submit={
      await Server.trays.correct(number, form)
      router.return_to("/trays/{number}")
    }
  >
    <TrayFields tray={edit @draft} is_new={false}/>
    <footer>
      <button type="button" on.click={router.return_to("/trays/{number}")}>"Cancel"</button>
      <button class="primary">"Save"</button>
    </footer>
  </form>
}
