// The part of a form that lists objects, for a tray or for a claim.
import editing { Draft }
import icons { Icon }
import ../../share/things { capitalized, Color, describe, Kind, max_things, Thing, Things }
import ./thing_icons { KindIcon, Tile }

// `hint` says what to write as an object's detail.
pub view ThingsEditor(edit things: Draft<Things>, hint: Str) {
  fn add(kind: Kind) {
    edit row = @things.add()
    row.id.set(Random.below(1 << 50))
    row.kind.set(kind)
  }

  <div class="things-editor">
    <div>
      <div
        class="kinds"
        role="group"
        aria-label="Add an object"
        tabindex="-1"
        form-part={edit @things}
      >
        for kind in Kind.all {
          count = @things.count(it => it.kind.value() == kind)
          <button
            type="button"
            aria-label="Add {kind.noun}"
            disabled={@things.size >= max_things}
            on.click={add(kind)}
          >
            <KindIcon kind={kind}/>
            {capitalized(kind.noun)}
            if count > 0 { <b class="count">"{count}"</b> }
          </button>
        }
      </div>
    </div>
    <div class="tray-bin">
      if @things.is_empty() {
        <p class="muted">"Press each kind of object to add it here."</p>
      }
      for i, _ in @things {
        <ThingRow
          thing={edit @things[i]}
          label="Object {i + 1}"
          hint={hint}
          on.remove={_ = @things.remove(i)}
        />
      }
    </div>
  </div>
}

view ThingRow(edit thing: Draft<Thing>, label: Str, hint: Str, on.remove) {
  live kind = @thing.kind.value() else :other
  live color = @thing.color.value()

  <div class="thing-row" role="group" aria-label={label}>
    <Tile kind={@kind} color={@color}/>
    <strong>
      if @color is some(color) {
        {describe(@kind, color)}
      } else {
        "{capitalized(@kind.noun)}: which color?"
      }
    </strong>
    <button type="button" class="ghost icon" aria-label="Remove {label}" on.click={on.remove()}>
      <Icon name={icons.x}/>
    </button>
    <div class="thing-fields">
      <div class="swatches">
        for choice in Color.all {
          <input
            type="radio"
            value={choice.name}
            checked={edit @thing.color}
            data-color={choice.name}
            title={capitalized(choice.word)}
            aria-label="{label} is {choice.word}"
          />
        }
      </div>
      <div>
        <input aria-label="Detail of {label}" placeholder={hint} value={edit @thing.detail}/>
      </div>
    </div>
  </div>
}
