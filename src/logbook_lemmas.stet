// Times, dates and the logbook's keys all sort the same way.
import time
import server/store
import ./logbook { DayKey }

pub proof fn dates_follow_times(earlier: Moment, later: Moment) {
  claim if earlier <= later { time.date(earlier) <= time.date(later) }

  time.epoch_day_is_monotonic(time.date(later), time.date(earlier))
}

// One end of a walk over the logbook.
pub spec fn bound(container: Str, date: time.Date) -> store.Prefix<DayKey> { (container, date) }

pub proof fn keys_follow_dates(container: Str, date: time.Date, key: DayKey) {
  require key.0 == container
  claim bound(container, date).covers(key) == (key.1 == date)
  claim bound(container, date).follows(key) == (key.1 < date)

  date_alone: store.Prefix<time.Date> = date
  prove date_alone.follows(key.1) == (key.1 < date)
  prove bound(container, date).follows(key) == date_alone.follows(key.1)
}
