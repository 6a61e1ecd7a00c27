// A refusal's reason depends on what a calendar does outside the years 0 to 9999. These laws say
// that it does there what its caller described, however it was made.

part of proved

pub proof fn the_endless_clock_extends_the_real_one(calendar: Calendar, moment: LocalMoment) {
  claim calendar.is_open_on_endless_clock(moment.tick) == calendar.is_open(moment)
}

pub proof fn weekly_hours_repeat_forever(
  openings: [Opening],
  moment: LocalMoment,
  far: EndlessMoment,
) {
  require (far.tick - moment.tick) % week == 0

  claim Calendar.weekly(openings).is_open_on_endless_clock(far.tick)
    == Calendar.weekly(openings).is_open(moment)
}

pub proof fn always_and_never_have_no_end(far: EndlessMoment) {
  claim Calendar.always_open().is_open_on_endless_clock(far.tick)
    and not Calendar.never_open().is_open_on_endless_clock(far.tick)
}

// From the earliest moment, it has no beginning either.
pub proof fn open_from_has_no_end(start: LocalMoment, far: EndlessMoment) {
  claim Calendar.open_from(start).is_open_on_endless_clock(far.tick)
    == (far.tick >= start.tick or start == LocalMoment.earliest())
}

pub proof fn only_a_stretch_to_an_end_of_the_clock_goes_past_it(
  stretches: [Stretch],
  far: EndlessMoment,
) {
  claim Calendar.open_during(stretches).is_open_on_endless_clock(far.tick)
    == any stretch in stretches {
      (stretch.start.tick <= far.tick or stretch.start == LocalMoment.earliest())
        and (far.tick < stretch.end.tick or stretch.end == LocalMoment.latest())
    }
}

pub proof fn a_stretch_with_no_end_is_open_from_its_start(stretch: Stretch, far: EndlessMoment) {
  require stretch.end == LocalMoment.latest()

  claim Calendar.open_during([stretch]).is_open_on_endless_clock(far.tick)
    == Calendar.open_from(stretch.start).is_open_on_endless_clock(far.tick)
}

pub proof fn calendars_combine_forever(a: Calendar, b: Calendar, far: EndlessMoment) {
  claim a.union(b).is_open_on_endless_clock(far.tick)
    == (a.is_open_on_endless_clock(far.tick) or b.is_open_on_endless_clock(far.tick))
  claim a.intersection(b).is_open_on_endless_clock(far.tick)
    == (a.is_open_on_endless_clock(far.tick) and b.is_open_on_endless_clock(far.tick))
  claim a.difference(b).is_open_on_endless_clock(far.tick)
    == (a.is_open_on_endless_clock(far.tick) and not b.is_open_on_endless_clock(far.tick))
}

spec fn is_off_the_clock(far: EndlessMoment) -> Bool {
  far.tick < LocalMoment.earliest().tick or far.tick > LocalMoment.latest().tick
}

pub proof fn holidays_never_come_back(calendar: Calendar, dates: [Date], far: EndlessMoment) {
  require is_off_the_clock(far)

  claim calendar.with_holidays(dates).is_open_on_endless_clock(far.tick)
    == calendar.is_open_on_endless_clock(far.tick)
}

pub proof fn holiday_rules_hold_in_no_other_year(
  calendar: Calendar,
  holidays: HolidayList,
  far: EndlessMoment,
) {
  require is_off_the_clock(far)

  claim calendar.with_holiday_rules(holidays).is_open_on_endless_clock(far.tick)
    == calendar.is_open_on_endless_clock(far.tick)
}

// A special night on the last date does run into the year 10000.
pub proof fn special_days_never_come_back(
  calendar: Calendar,
  days: [SpecialDay],
  far: EndlessMoment,
) {
  require is_off_the_clock(far)

  claim calendar.with_special_days(days).is_open_on_endless_clock(far.tick)
    == (calendar.is_open_on_endless_clock(far.tick)
      or any special in days { special.includes(far.tick) })
}
