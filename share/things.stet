// How staff and travelers describe an object, and which lines of a claim some objects account for.
// Both choose from the same lists, which is what lets a claim be compared with a tray.

pub table Kind | noun: Str {
  phone        | "phone"
  laptop       | "laptop"
  tablet       | "tablet"
  headphones   | "headphones"
  charger      | "charger"
  power_bank   | "power bank"
  camera       | "camera"
  watch        | "watch"
  wallet       | "wallet"
  document     | "ID or passport"
  keys         | "keys"
  glasses      | "glasses"
  jewelry      | "jewelry"
  belt         | "belt"
  clothing     | "jacket or top"
  hat          | "hat"
  scarf        | "scarf"
  shoes        | "shoes"
  bag          | "bag"
  toiletries   | "toiletries"
  medication   | "medication"
  book         | "book"
  toy          | "toy"
  other        | "other item"
}

// There are few colors on purpose, so that two people are likely to choose the same one.
pub table Color | word: Str {
  black         | "black"
  gray          | "gray"
  silver        | "silver"
  white         | "white"
  brown         | "brown"
  gold          | "gold"
  yellow        | "yellow"
  orange        | "orange"
  red           | "red"
  pink          | "pink"
  purple        | "purple"
  blue          | "blue"
  green         | "green"
  multi         | "multicolored"
}

pub type Detail = Text where it.char_count() <= 200, "Keep the detail to 200 characters."

// An object in a tray, or a line of a claim. `detail` is something that only its owner would know.
pub data Thing { key id: Int, kind: Kind, color: Color, detail: Detail = "" }

pub const max_things = 20

pub type Things = List<Thing>
  where 1 <= it.size <= max_things and have_distinct_ids(it), "Add from 1 to 20 objects."

fn have_distinct_ids(things: [Thing]) -> Bool {
  claim if result { things.all_distinct(it => it.id) }

  things.all(thing => things.count(other => other.id == thing.id) == 1)
}

pub fn Thing.is_distinctive(self) -> Bool { not @detail.is_blank() }

// All that an object needs to account for a line.
pub data Look { kind: Kind, color: Color }

pub fn Thing.look(self) -> Look { Look { kind: @kind, color: @color } }

pub fn Thing.has_look(self, look: Look) -> Bool { @kind == look.kind and @color == look.color }

// The look of each line that the objects account for.
pub fn looks_accounted_for(lines: [Thing], objects: [Thing]) -> List<Look> {
  claim every look: Look {
    result.count(it => it == look)
      == min(lines.count(it => it.has_look(look)), objects.count(it => it.has_look(look)))
  }

  first_with(lines, objects.map(it => it.look()))
}

// The same, for objects of which only the looks are known. Where there are too few, the earlier
// lines get them.
pub fn first_with(lines: [Thing], available: [Look]) -> List<Look> {
  claim result == by_place(lines, available)
  claim every look: Look {
    result.count(it => it == look)
      == min(lines.count(it => it.has_look(look)), available.count(it => it == look))
  }

  var looks = List<Look>()
  for line in lines {
    look = line.look()
    if looks.count(it => it == look) < available.count(it => it == look) { looks.push(look) }
  }

  looks
}

// A claim's third black belt is in this list if at least three black belts are available.
pub spec fn by_place(lines: [Thing], available: [Look]) -> [Look] {
  last = lines.last() else return []
  (look, earlier) =
    (Look { kind: last.kind, color: last.color }, by_place(lines[..lines.size - 1], available))
  place = lines.count(it => it.kind == last.kind and it.color == last.color)
  if place <= available.count(it => it == look) { earlier + [look] } else { earlier }
}

// What a traveler wrote that may be about an object. It goes by kind, and not by the line that the
// object is paired with, since pairing can't tell one black phone from another.
pub fn descriptions_of(object: Thing, lines: [Thing]) -> List<Thing> {
  lines.filter(line => line.kind == object.kind and line.is_distinctive())
}

// As in "Black belt".
pub fn Thing.name(self) -> Text { describe(@kind, @color) }

pub fn describe(kind: Kind, color: Color) -> Text { capitalized("{color.word} {kind.noun}") }

pub fn capitalized(words: Str) -> Text {
  first = words.first_bytes(1)
  "{first.upper_ascii()}{words[first.size..]}"
}

expect describe(:document, :blue) == "Blue ID or passport"
