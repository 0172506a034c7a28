// A claim's stage, its lines and what has been returned, as both the traveler and the clerk see
// them.
import ../../share/stages { Stage }
import ../../share/things { Thing }
import ../../src/receipts { Returned }
import ./thing_icons { ThingLine }
import ./times

pub view StageBadge(stage: Stage) {
  <span class="badge stage {stage.tone}">{stage.label}</span>
}

pub view Lines(lines: [Thing], returned: [Returned]) {
  <ul class="things plain-rows lines">
    for line in lines {
      <li>
        <ThingLine thing={line}/>
        if returned.any(it => it.line_id == line.id) {
          <span class="badge success">"Returned"</span>
        }
      </li>
    }
  </ul>
}

pub view Receipt(returned: [Returned]) {
  if not returned.is_empty() {
    <div class="card stack receipt">
      <h2>"{returned.size.with_noun("thing", "things")} returned"</h2>
      <ul class="things plain-rows">
        for item in returned key item.object.id {
          <li>
            <div class="row">
              <ThingLine thing={item.object}/>
              if item.line_id is none {
                <span class="badge not-mentioned">"Not on the claim"</span>
              }
            </div>
            <small class="muted">"{times.full(item.at)}, by {item.clerk}"</small>
          </li>
        }
      </ul>
    </div>
  }
}
