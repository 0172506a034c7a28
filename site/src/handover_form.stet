// Where a clerk ticks off what goes back to the traveler from a verified tray.
import locale
import widgets/dialog
import ../../share/things { Thing }
import ../../src/comparing { Comparison }
import ../../src/handover { Pick }
import ../../src/review { Review, VerifiedTray }
import ./thing_icons { ThingLine }
import ./tray_match { Verdict }

// `children` is for other buttons.
pub view HandoverForm(review: Review, verified: VerifiedTray, children: view()) {
  // What the clerk has changed, by object id. The rest follows the server's pairing.
  var ticks = Map<Int, Bool>()
  var chosen_lines = Map<Int, Int?>()

  live tray = verified.tray
  live picks = @tray.comparisons
    .filter(it => is_ticked(it))
    .map(it => Pick { object: it.object, line_id: line_of(it) })

  // A companion is only returned if the clerk ticks it, having asked the traveler about it. So is a
  // match while a verified object of its kind is waiting, since that may be the one that they mean.
  fn is_ticked(comparison: Comparison) -> Bool {
    Comparison { object, is_exact, .. } = comparison
    has_rival = review.verified.any(it => not it.has_handed_over and it.proof.kind == object.kind)
    object.id == verified.proof.id or (@ticks.get(object.id) else (is_exact and not has_rival))
  }

  // The lines that an object may count as. Even a lone match may not be the thing that's claimed.
  fn lines_for(object: Thing) -> List<Thing> { review.missing.filter(it => it.kind == object.kind) }

  // A choice of a line lapses once that's no longer offered, as when another tray has satisfied it.
  // The verified object counts as a line of its kind, even if another object has that line's color.
  fn line_of(comparison: Comparison) -> Int? {
    Comparison { object, line, .. } = comparison
    offered = lines_for(object)
    if @chosen_lines.get(object.id) is some(chosen)
        and (chosen is none or offered.any(it => it.id == chosen)) {
      return chosen
    }

    if line is none and object.id == verified.proof.id { return offered.first()?.id }
    line?.id
  }

  fn hand_over() {
    agreed = copy @picks
    names = locale.list(agreed.map(pick => pick.object.name()))
    if await dialog.confirm(
      "Return to {review.traveler}?",
      detail: "{names}. This can't be undone.",
      accept: "Record as returned",
    ) {
      await Server.handover.release(review.number, @tray.number, agreed)
      @ticks.clear()
      @chosen_lines.clear()
    }
  }

  <form class="long-form" on.submit={await hand_over()}>
    <p class="muted">
      "Tick what you hand over."
      if not verified.has_handed_over { " The verified object has to go with it." }
      if @tray.comparisons.any(it => it.line is none) {
        " They haven't mentioned everything here, so ask what else they had in the tray."
      }
    </p>
    <ul class="tray-bin things">
      for comparison in @tray.comparisons key comparison.object.id {
        object = comparison.object
        <li class="comparison" class.companion={comparison.line is none}>
          <label class="pick">
            <input
              type="checkbox"
              aria-label="Return {object.name()}"
              checked={is_ticked(comparison)}
              disabled={object.id == verified.proof.id}
              on.change={@ticks[object.id] = checked}
            />
            <ThingLine thing={object}/>
          </label>
          <Verdict comparison={comparison} missing={review.missing}/>
          if is_ticked(comparison) and not lines_for(object).is_empty() {
            <LineChoice
              object={object}
              lines={lines_for(object)}
              line_id={line_of(comparison)}
              on.choose={@chosen_lines[object.id] = value}
            />
          }
        </li>
      }
    </ul>
    <footer>
      children()
      <button class="primary" disabled={@picks.is_empty()}>
        "Return {@picks.size.with_noun("thing", "things")}"
      </button>
    </footer>
  </form>
}

view LineChoice(object: Thing, lines: [Thing], line_id: Int?, on.choose: Int?) {
  <label class="line-choice">
    "Counts as"
    <select aria-label="{object.name()} counts as" value={line_id} on.change={on.choose(value)}>
      for line in lines {
        <option value={line.id}>
          if line.is_distinctive() { "{line.name()}: {line.detail}" } else { {line.name()} }
        </option>
      }
      <option value="">"Something that isn't on the claim"</option>
    </select>
  </label>
}
