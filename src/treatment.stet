// Finds the stretch of readings that a cold treatment rests on.
import json { Json }
import ./treatment_lemmas as lemmas
import ./treatment_spec { could_qualify, is_broken, is_cold, is_found, is_unheard }

pub type Celsius = Decimal(2) where -100 <= it <= 100
pub type Probe = Int where 1 <= it <= 8
pub type Hours = Int where 1 <= it <= 8_760
pub type GapMinutes = Int where 5 <= it <= 1_440

pub data Reading is Json { at: Moment, probe: Probe, celsius: Celsius }

// Each of `probes` has to stay below `below_celsius` for `hours` on end, with no more than
// `max_gap_minutes` from one of its readings to the next.
pub data Terms is Json {
  below_celsius: Celsius,
  hours: Hours,
  max_gap_minutes: GapMinutes,
  probes: List<Probe>,
}
  where 1 <= probes.size <= 8, "needs 1 to 8 probes",
    Set.of(probes).size == probes.size, "lists a probe twice"

pub fn Terms.length(self) -> Duration { 1h * @hours }

pub fn Terms.max_gap(self) -> Duration { 1m * @max_gap_minutes }

pub fn Terms.is_warm(self, reading: Reading) -> Bool { reading.celsius >= @below_celsius }

// The soonest that a stretch can start after a warm reading. It can't start at the reading itself,
// and times are kept to the microsecond.
pub fn just_after(warm_at: Moment) -> Moment { warm_at + 1us }

// `loading` is the wait for a probe's first reading.
pub type Cause = loading | warm | gap

// A time for which one probe's readings don't show that the fruit was cold.
pub data Break is Json { probe: Probe, cause: Cause, from: Moment, until: Moment }

pub data Stretch {
  // The start of the first stretch that's long enough, or that new readings could make so.
  start: Moment,
  // Every required probe has reported up to this time. It may be before `start`.
  heard_until: Moment,
  // The break that kept the stretch from starting any sooner.
  follows: Break?,
}

// This takes the readings that count. They may be in any order, and may repeat or contradict each
// other.
pub fn find_stretch(terms: Terms, loaded_at: Moment, readings: [Reading]) -> Stretch {
  proved require every reading in readings { reading.at >= loaded_at }
  claim is_found(terms, loaded_at, readings, result)

  var breaks = List<Break>(), heard_until: Moment? = none
  for done, probe in terms.probes {
    invariant if heard_until is some(heard) { heard >= loaded_at }
    invariant every time: Moment {
      if time >= loaded_at {
        (heard_until is some(heard) and time >= heard)
          == any each in terms.probes[..done] { is_unheard(readings, each, time) }
      }
    }

    invariant every time: Moment {
      if time >= loaded_at {
        is_in_break(breaks, time)
          == any each in terms.probes[..done] { is_broken(terms, loaded_at, readings, each, time) }
      }
    }

    (found, last_heard) = breaks_of(terms, loaded_at, readings, probe)
    breaks.extend(found)
    heard_until = min(heard_until else last_heard, last_heard)
  }

  sorted = breaks.sorted_by(each => each.from)
  prove every start: Moment {
    if could_qualify(terms, loaded_at, readings, start) {
      has_room(sorted, loaded_at, start, terms.length())
    }
  }

  follows = last_break_before_room(sorted, loaded_at, terms.length())
  Stretch {
    start: follows?.until else loaded_at,
    heard_until: heard_until else panic("terms have a probe"),
    follows,
  }
}

// When the treatment was completed, or none if the readings don't show that it has been.
pub fn Stretch.completed_at(self, terms: Terms) -> Moment? {
  if @heard_until - @start >= terms.length() { @start + terms.length() } else { none }
}

// Returns one probe's breaks, and the time of its last reading, or `loaded_at` if it has none.
// Silence after that reading isn't a break, since its readings may only be late.
fn breaks_of(
  terms: Terms,
  loaded_at: Moment,
  readings: [Reading],
  probe: Probe,
) -> (List<Break>, Moment) {
  proved require every reading in readings { reading.at >= loaded_at }
  claim result.1 >= loaded_at
  claim every each in result.0 { each.from < each.until }
  claim every time: Moment {
    if time >= loaded_at { (time >= result.1) == is_unheard(readings, probe, time) }
  }

  claim every time: Moment {
    if time >= loaded_at {
      is_in_break(result.0, time) == is_broken(terms, loaded_at, readings, probe, time)
    }
  }

  own = readings.filter(reading => reading.probe == probe)
  warm = own.filter(reading => terms.is_warm(reading))
  warm_times = Set.of(warm.map(reading => reading.at))
  var times = own.map(reading => reading.at).sorted()
  times.dedup()

  var breaks = List<Break>(), from = loaded_at
  for index, at in times {
    invariant from == if index == 0 { loaded_at } else { times[index - 1] }
    invariant every each in breaks { each.from < each.until }
    invariant every time: Moment {
      if loaded_at <= time < from {
        is_in_break(breaks, time) == not is_cold(terms, loaded_at, readings, probe, time)
      }
    }

    invariant every time: Moment {
      if time >= from {
        is_in_break(breaks, time)
          == (index == times.size and warm_times.has(from) and time < just_after(from))
      }
    }

    cause: Cause? = if warm_times.has(from) or warm_times.has(at) {
      :warm
    } else if index == 0 {
      :loading
    } else if at - from > terms.max_gap() {
      :gap
    } else {
      none
    }

    // No reading lies between two neighbors, so they alone decide whether that time was cold.
    prove every reading in own { reading.at <= from or reading.at >= at }
    prove any reading in own { reading.at == at }
    prove (index > 0) == any reading in own { reading.at == from and from < at }
    prove every end in [from, at] {
      warm_times.has(end)
        == any reading in own { reading.at == end and reading.celsius >= terms.below_celsius }
    }

    prove every time: Moment {
      if from <= time < at {
        is_cold(terms, loaded_at, readings, probe, time) == (cause is none)
      }
    } by {
      lemmas.neighbors_decide(terms, loaded_at, readings, probe, own, from, at, time)
    }

    // A warm reading is inside the break that follows it. The last has none, so it's in this one.
    until = if index == times.size - 1 and warm_times.has(at) { just_after(at) } else { at }
    if from < until and cause is some(why) { breaks.push(Break { probe, cause: why, from, until }) }
    from = at
  }

  (breaks, from)
}

// Finds the first time that's free of breaks for `length`, and returns the break that ends there,
// or none if that time is `loaded_at`. The breaks are sorted by their starts, and may overlap.
fn last_break_before_room(breaks: [Break], loaded_at: Moment, length: Duration) -> Break? {
  proved require every i in 0..breaks.size {
    every j in i..breaks.size { breaks[i].from <= breaks[j].from }
  }

  proved require every each in breaks { each.from < each.until }
  proved require length > 0s
  claim has_room(breaks, loaded_at, result?.until else loaded_at, length)
  claim every start: Moment {
    if has_room(breaks, loaded_at, start, length) { (result?.until else loaded_at) <= start }
  }

  var latest: Break? = none
  for done, each in breaks {
    // No break that has been passed reaches beyond the start so far.
    invariant every earlier in breaks[..done] { earlier.until <= (latest?.until else loaded_at) }

    start = latest?.until else loaded_at
    if each.from - start >= length { break }
    if each.until > start { latest = each }
  }

  latest
}

spec fn is_in_break(breaks: [Break], time: Moment) -> Bool {
  any each in breaks { each.from <= time < each.until }
}

spec fn has_room(breaks: [Break], loaded_at: Moment, start: Moment, length: Duration) -> Bool {
  loaded_at <= start and every each in breaks { each.until <= start or each.from - start >= length }
}
