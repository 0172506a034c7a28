// Which trays are suggested for a claim, and in what order.
import ../share/reports { Period }
import ../share/things { Thing }
import ./pairing { by_counting, exact_count, have_own_ids, Pair, pair_up }

// What a traveler is still missing.
pub data Search { period: Period, lane: Int?, lines: List<Thing> }

// What's still in a tray. `found` is a reading of the airport's clock.
pub data Candidate { number: Int, found: Moment, lane: Int, objects: List<Thing> }

// How well one tray fits a search.
pub data Fit { number: Int, found: Moment, pairs: List<Pair>, is_late: Bool, is_other_lane: Bool }

// A tray can sit at the end of a lane for a while before anyone takes it away.
const usual_delay = 1h

pub fn is_too_early(found: Moment, period: Period) -> Bool {
  claim result == (found < period.date.at(period.from))

  found < period.start().reading()
}

pub fn is_late(found: Moment, period: Period) -> Bool {
  claim result == (found > period.date.at(period.until) + 1h)

  found > period.end().reading() + usual_delay
}

pub fn compare(search: Search, tray: Candidate) -> Fit {
  Fit {
    number: tray.number,
    found: tray.found,
    pairs: pair_up(search.lines, tray.objects),
    is_late: is_late(tray.found, search.period),
    is_other_lane: search.lane is some(lane) and lane != tray.lane,
  }
}

// Returns none if the tray isn't worth the clerk's time. Things of the right kind in the wrong
// colors are only worth it if the time fits.
pub fn suggest(search: Search, tray: Candidate) -> Fit? {
  spec is_in_time = tray.found >= search.period.date.at(search.period.from)
  claim if result is some(fit) { is_in_time and fit.number == tray.number }
  claim if is_in_time and have_own_ids(search.lines, tray.objects) {
    by_counting(search.lines, tray.objects)
      == if result is some(fit) { exact_count(fit.pairs) } else { 0 }
  }

  claim if is_in_time and not is_late(tray.found, search.period) {
    (result is not none) == pairing.have_kind_in_common(search.lines, tray.objects)
  }

  if is_too_early(tray.found, search.period) { return none }

  fit = compare(search, tray)
  if exact_count(fit.pairs) > 0 or not (fit.pairs.is_empty() or fit.is_late) { fit } else { none }
}

// The best tray is first.
pub fn rank(search: Search, trays: [Candidate]) -> List<Fit> {
  // Each suggestion is a tray that wasn't found before the traveler's time range. It has that
  // tray's pairs, and accounts for as many lines as counting says.
  claim every suggestion in result {
    any tray in trays {
      tray.number == suggestion.number
        and tray.found >= search.period.date.at(search.period.from)
        and suggestion.pairs == pair_up(search.lines, tray.objects)
        and if have_own_ids(search.lines, tray.objects) {
          exact_count(suggestion.pairs) == by_counting(search.lines, tray.objects)
        }
    }
  }

  // No other tray is left out if it has something of a kind and color that's missing.
  claim every tray in trays {
    if tray.found >= search.period.date.at(search.period.from)
        and pairing.have_look_in_common(search.lines, tray.objects) {
      any suggestion in result { suggestion.number == tray.number }
    }
  }

  // No tray is suggested twice.
  claim if trays.all_distinct(it => it.number) { result.all_distinct(it => it.number) }

  // No tray is anywhere below one that accounts for fewer lines.
  claim every i in 0..result.size {
    every j in 0..i {
      result[j].pairs.count(it => it.is_exact) >= result[i].pairs.count(it => it.is_exact)
    }
  }

  var suggestions = trays.filter_map(tray => suggest(search, tray))
  suggestions.sort_by(it => {
    (-Int(exact_count(it.pairs)), it.is_late, -Int(it.pairs.size), it.is_other_lane, it.found)
  })

  suggestions
}
