// The staff's list of trays, a page at a time.
import fields
import text_search
import unicode
import extra/data_table { Query, ServerPage }
import server/backend { Staff }
import ../share/checkpoint { ClockTime }
import ../share/things { Thing }
import ./access
import ./state { State, Tray }

pub type Holding = held | part_returned | returned | cleared

pub data ListedTray {
  number: Int,
  found: ClockTime,
  lane: Int,
  shelf: Text,
  objects: List<Thing>,
  gone_ids: List<Int>,  // of those that were returned or disposed of
  holding: Holding,
}

pub ListedTray is fields.Fields

export query page(staff: Staff, db: State, query: Query) -> ServerPage<ListedTray> {
  (words, holdings) = (query.search_words(), query.filter_values("holding"))
  var rows = List<ListedTray>()
  for row in db.trays.all() {
    stored = row.value()
    listed = to_listed(db, row.key(), access.open_tray(staff, stored))
    if has_words(listed, words) and (holdings.is_empty() or holdings.has(listed.holding.name)) {
      rows.push(listed)
    }
  }

  order = query.order("-found")
  match order.field {
    "number" => rows.sort_by(row => row.number)
    "lane" => rows.sort_by(row => row.lane)
    "shelf" => rows.sort_by(row => text_search.fold(row.shelf))
    else => rows.sort_by(row => row.found.reading())
  }

  if order.is_descending { rows.reverse() }
  query.page_of(rows)
}

fn to_listed(db: State, number: Int, tray: Tray) -> ListedTray {
  Tray { found, lane, shelf, objects, .. } = tray
  returned_ids = db.releases.all().under(number).keys().map(key => key.1)
  disposed_ids = db.disposals.all().under(number).keys().map(key => key.1)
  holding = holding_of(objects.size, returned_ids.size, disposed_ids.size)
  ListedTray { number, found, lane, shelf, objects, gone_ids: returned_ids + disposed_ids, holding }
}

// Disposals only count once nothing is left. Until then, a tray's status goes by its returns.
fn holding_of(objects: Size, returned: Size, disposed: Size) -> Holding {
  if disposed > 0 and returned + disposed == objects { return :cleared }
  if returned == 0 { :held } else if returned < objects { :part_returned } else { :returned }
}

// The words have to be about one object, so "red belt" doesn't find a red hat beside a black belt.
fn has_words(tray: ListedTray, words: [Text]) -> Bool {
  words.is_empty() or tray.objects.any(object => {
    text = text_search.fold("tray {tray.number} {tray.shelf} {object.name()} {object.detail}")
    words.all(word => has_word_starting(text, word))
  })
}

// So "red" doesn't find "multicolored". Other scripts may have no spaces between their words, so
// a word can start after any of their letters.
fn has_word_starting(text: Str, start: Str) -> Bool {
  var may_start = true
  for (at, c) in unicode.char_indices(text) {
    if may_start and text.bytes[at..].starts_with(start) { return true }
    may_start = not (unicode.is_digit(c) or (unicode.is_letter(c) and unicode.script(c) is :latin))
  }

  false
}
