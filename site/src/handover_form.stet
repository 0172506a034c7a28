// Where a clerk ticks off what goes back to the traveler from a verified tray.
import locale
import widgets/dialog
import ../../share/things { Thing }
import ../../src/comparing { Comparison }
import ../../src/handover { Pick }
import ../../src/review { Review, VerifiedTray }
import ./thing_icons { ThingLine }
import ./tray_match { Verdict }

// `children` is for other buttons.
pub view HandoverForm(review: Review, verified: VerifiedTray, children: view()) {
  // What the clerk has changed, by object id. The rest follows the server's pairing.
  var ticks = Map<Int, Bool>()
  var chosen_lines = Map<Int, Int?>()

  live tray = verified.tray
  live picks = @tray.comparisons
    .filter(it => is_ticked(it))
    .map(it => Pick { object: it.object, line_id: line_of(it) })

  // A companion is only returned if the clerk ticks it, having asked the traveler about it. So is a
  // match while a verified object of its kind is waiting, since that may be the one that they mean.
  fn is_ticked(comparison: Comparison) -> Bool {
    Comparison { object, is_exact, .. } = comparison
    has_rival = review.verified.any(it => not it.has_handed_over and it.proof.kind == object.kind)
    object.id == verified.proof.id or (@ticks.get(object.id) else (is_exact and not has_rival))
  }

  // The verified object counts as a line of its kind, even if another object has that line's color.
  fn line_of(comparison: Comparison) -> Int? {
    Comparison { object, line, .. } = comparison
    if @chosen_lines.get(object.id) is some(chosen) { return chosen }
    if line is none and object.id == verified.proof.id {
      return review.missing.first_where(it => it.kind == object.kind)?.id
    }

    line?.id
  }

  fn hand_over() {
    agreed = copy @picks
    names = locale.list(agreed.map(pick => pick.object.name()))
    if await dialog.confirm(
      "Return to {review.traveler}?",
      detail: "{names}. This can't be undone.",
      accept: "Record as returned",
    ) {
      await Server.handover.release(review.number, @tray.number, agreed)
      @ticks.clear()
      @chosen_lines.clear()
    }
  }

  <form class="long-form" on.submit={await hand_over()}>
    <p class="muted">
      "Tick what you hand over."
      if not verified.has_handed_over { " The verified object has to go with it." }
      if @tray.comparisons.any(it => it.line is none) {
        " They haven't mentioned everything here, so ask what else they had in the tray."
      }
    </p>
    <ul class="tray-bin things">
      for comparison in @tray.comparisons key comparison.object.id {
        object = comparison.object
        <li class="comparison" class.companion={comparison.line is none}>
          <label class="pick">
            <input
              type="checkbox"
              aria-label="Return {object.name()}"
              checked={is_ticked(comparison)}
              disabled={object.id == verified.proof.id}
              on.change={@ticks[object.id] = checked}
            />
            <ThingLine thing={object}/>
          </label>
          <Verdict comparison={comparison} missing={review.missing}/>
          if is_ticked(comparison) and has_choice(comparison, @tray.comparisons, review.missing) {
            <LineChoice
              object={object}
              missing={review.missing}
              line_id={line_of(comparison)}
              on.choose={@chosen_lines[object.id] = value}
            />
          }
        </li>
      }
    </ul>
    <footer>
      children()
      <button class="primary" disabled={@picks.is_empty()}>
        "Return {@picks.size.with_noun("thing", "things")}"
      </button>
    </footer>
  </form>
}

// There's nothing to choose if no line is of the object's kind, or if it's the one match of its
// kind.
fn has_choice(comparison: Comparison, all: [Comparison], missing: [Thing]) -> Bool {
  kind = comparison.object.kind
  lines = missing.count(line => line.kind == kind)
  lines > 0
    and not (comparison.is_exact and lines == 1 and all.count(it => it.object.kind == kind) == 1)
}

view LineChoice(object: Thing, missing: [Thing], line_id: Int?, on.choose: Int?) {
  <label class="line-choice">
    "Counts as"
    <select aria-label="{object.name()} counts as" value={line_id} on.change={on.choose(value)}>
      for line in missing if line.kind == object.kind {
        <option value={line.id}>
          if line.is_distinctive() { "{line.name()}: {line.detail}" } else { {line.name()} }
        </option>
      }
      <option value="">"Something that isn't on the claim"</option>
    </select>
  </label>
}
