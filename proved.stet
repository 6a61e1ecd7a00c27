// Laws that relate several calls. This module is only here for its proofs, and has a part for each
// subject.

part laws/working_time, laws/deadlines, laws/hours, laws/holiday_rules, laws/endless_clock

import time { Date, DayNumber, TimeOfDay }
import ./core/endless { EndlessMoment }
import ./core/spans
import ./core/ticks { day, week }
import ./holiday_terms { are_placed, is_free, is_holiday, is_nearest_substitute, is_weekend_day }
import ./pause { paused_spans }
import ./worktime {
  Calendar, HolidayList, HolidayRule, Hours, LocalMoment, Opening, Pause, SpecialDay, Stretch,
  Weekday,
}
