// A tray, compared with a claim.
import calls
import locale
import ../../share/reports { Period }
import ../../share/ruling_scope { RulingScope }
import ../../share/things { descriptions_of, Thing }
import ../../src/comparing { Comparison, TrayMatch }
import ../../src/review { Review }
import ../../src/verifying
import ./thing_icons { ThingLine }
import ./times
import ./verify_dialog { VerifyButton }

pub view SuggestedTray(review: Review, tray: TrayMatch) {
  live objects = tray.comparisons.map(it => it.object)
  live decision = calls.deciding_on(RulingScope.of(review.missing, @objects))

  <article class="card stack match" aria-label="Tray {tray.number}">
    <TrayHeading review={review} tray={tray}>
      <div class="standing">
        if tray.was_ruled_out { <span class="badge warning">"Ruled out earlier"</span> }
        <Score count={tray.accounted_for} out_of={review.missing.size}/>
      </div>
    </TrayHeading>
    <ul class="tray-bin things">
      for comparison in tray.comparisons key comparison.object.id {
        <li class="comparison" class.companion={comparison.line is none}>
          <ThingLine thing={comparison.object}/>
          <Verdict comparison={comparison} missing={review.missing}/>
          <div class="row-action">
            if review.may_decide and comparison.object.is_distinctive() {
              <VerifyButton review={review} tray_number={tray.number} object={comparison.object}/>
            }
          </div>
        </li>
      }
    </ul>
    <div class="match-footing">
      <Caveats tray={tray}/>
      if review.may_decide {
        <button
          class="ghost small"
          aria-label="Tray {tray.number} isn't theirs"
          on.click={await Server.verifying.rule_out(review.number, tray.number, @decision.seen)}
        >
          "Not theirs"
        </button>
      }
    </div>
  </article>
}

view Caveats(tray: TrayMatch) {
  <div class="muted">
    if not tray.absent.is_empty() {
      <p class="absent">"Not accounted for: {tray.absent.map(line => line.name()).join(", ")}"</p>
    }
    if not tray.comparisons.any(it => it.object.is_distinctive()) {
      <p>
        "Nothing here is distinctive yet. Inspect the objects, and "
        <a href="/trays/{tray.number}/edit">"add a detail"</a>
        " to verify."
      </p>
    }
  </div>
}

pub view TrayHeading(review: Review, tray: TrayMatch, children: view()) {
  <div class="match-heading">
    <div>
      <h3><a href="/trays/{tray.number}">"Tray {tray.number}"</a></h3>
      <p class="muted">
        "Lane {tray.lane} · {times.full(tray.found)}"
        if not tray.shelf.is_blank() { " · Shelf {tray.shelf}" }
      </p>
      <p class="row timing">
        <span class="badge" class.warning={tray.is_late}>{timing(tray, review.report.period)}</span>
        if tray.is_other_lane { <span class="badge warning">"Not the lane they gave"</span> }
        for other in tray.other_claims {
          <a class="badge warning" href="/desk/{other}">"Verified for claim {other}"</a>
        }
      </p>
    </div>
    children()
  </div>
}

fn timing(tray: TrayMatch, period: Period) -> Text {
  delay = tray.found.reading() - period.end().reading()
  if delay <= 0s { return "Found within their time range" }
  "Found {locale.duration(delay)} after their time range"
}

// How many of the missing things a tray accounts for.
pub view Score(count: Int, out_of: Int) {
  <span class="score">
    <strong>"{count} of {out_of}"</strong>
    <span class="pips" aria-hidden="true">
      for i in 0..out_of { <i class.filled={i < count}></i> }
    </span>
  </span>
}

// What the traveler said about an object, if anything.
pub view Verdict(comparison: Comparison, missing: [Thing]) {
  <div class="verdict">
    if comparison.line is some(line) {
      if comparison.is_exact {
        <span class="badge success">"Claimed"</span>
      } else {
        <span class="badge warning">"They said {line.color.word}"</span>
      }
    } else {
      <span class="badge not-mentioned">"Not mentioned"</span>
    }
    for line in descriptions_of(comparison.object, missing) { <q>{line.detail}</q> }
  </div>
}
