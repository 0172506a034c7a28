// Pictures of objects.
import icons { Icon }
import ../../share/things { Color, describe, Kind, Look, Thing }

// An object's outline, on its color. It's always beside the object's name.
pub view Tile(kind: Kind, color: Color?) {
  <span class="tile" data-color={color?.name}><KindIcon kind={kind}/></span>
}

// A kind and a color, as a picture and a name. `children` goes under the name.
pub view LookLine(look: Look, children: view() = view() {}) {
  <span class="thing">
    <Tile kind={look.kind} color={look.color}/>
    <span>
      <strong>{describe(look.kind, look.color)}</strong>
      children()
    </span>
  </span>
}

// An object with its name, and its detail if it has one.
pub view ThingLine(thing: Thing) {
  <LookLine look={thing.look()}>
    if thing.is_distinctive() { <small>{thing.detail}</small> }
  </LookLine>
}

// Several objects, small enough for a row of a list. `gone` has the ids of those to cross out.
pub view ThingChips(things: [Thing], gone: [Int] = []) {
  <span class="chips">
    for thing in things {
      <span class="thing-chip">
        <Tile kind={thing.kind} color={thing.color}/>
        if gone.has(thing.id) { <del>{thing.name()}</del> } else { {thing.name()} }
      </span>
    }
  </span>
}

pub view KindIcon(kind: Kind) {
  match kind {
    :phone => <Icon name={icons.smartphone}/>
    :laptop => <Icon name={icons.laptop}/>
    :tablet => <Icon name={icons.tablet}/>
    :headphones => <Icon name={icons.headphones}/>
    :charger => <Icon name={icons.plug}/>
    :power_bank => <Icon name={icons.battery_charging}/>
    :camera => <Icon name={icons.camera}/>
    :watch => <Icon name={icons.watch}/>
    :wallet => <Icon name={icons.wallet}/>
    :document => <Icon name={icons.id_card}/>
    :keys => <Icon name={icons.key_round}/>
    :glasses => <Icon name={icons.glasses}/>
    :jewelry => <Icon name={icons.gem}/>
    :belt => <Outline path="M7 7h9v10H7zM7 9H1.5v6H7M16 9h4l3 3-3 3h-4M11 12h7"/>
    :clothing => <Icon name={icons.shirt}/>
    :hat => <Outline path="M3 16v-2a7.5 7.5 0 0 1 15 0v2M3 16h16l4 2.5h-7L12 16M10.5 6.5V5"/>
    :scarf => <Outline path="M6 4q6 2 12 0l1 5q-7 3-14 0zM7 10v8h4v-7.5M13 10.5V21h4V10M13 18h4"/>
    :shoes => <Icon name={icons.footprints}/>
    :bag => <Icon name={icons.backpack}/>
    :toiletries => <Icon name={icons.spray_can}/>
    :medication => <Icon name={icons.pill}/>
    :book => <Icon name={icons.book}/>
    :toy => <Icon name={icons.toy_brick}/>
    :other => <Icon name={icons.shapes}/>
  }
}

// For the objects that Lucide has no icon of.
view Outline(path: Literal) {
  <svg class="outline" viewBox="0 0 24 24" aria-hidden="true"><path d={path}/></svg>
}
