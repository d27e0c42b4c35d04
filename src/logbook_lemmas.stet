// One container's keys in the logbook sort as their dates do, for the proof of `spanning`.
import time
import server/store
import ./logbook { DayKey }

// One end of a walk over the logbook.
pub spec fn bound(container: Str, date: time.Date) -> store.Prefix<DayKey> { (container, date) }

pub proof fn keys_follow_dates(container: Str, date: time.Date, key: DayKey) {
  require key.0 == container
  claim bound(container, date).covers(key) == (key.1 == date)
  claim bound(container, date).follows(key) == (key.1 < date)

  date_alone: store.Prefix<time.Date> = date
  prove date_alone.follows(key.1) == (key.1 < date)
  prove bound(container, date).follows(key) == date_alone.follows(key.1)
}
