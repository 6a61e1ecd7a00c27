// Compares the package with a slow model that walks the clock an hour at a time. Hour 0 begins
// Monday, January 4, 2027, and all that isn't weekly happens in the three weeks from then.

import time { Date, TimeOfDay }
import worktime { Calendar, Hours, LocalMoment, Opening, SpecialDay, Stretch, Weekday }

type Day = Int where 0 <= it < 21
type Hour = Int where 0 <= it < 504
type Amount = Int where -60 <= it <= 60

data Shift { opens: Int where 0 <= it < 24, length: Int where 1 <= it < 24 }

type Recipe =
  | always
  | weekly(List<(Weekday, Shift)>)
  | during(List<(Hour, Hour)>)
  | from(Hour)
  | holidays(Recipe, List<Day>)
  | special(Recipe, List<(Day, List<Shift>)>)
  | union(Recipe, Recipe)
  | intersection(Recipe, Recipe)
  | difference(Recipe, Recipe)

// Outside these hours, a calendar has repeated itself for a whole week.
const first_hour = -168
const last_hour = 504 + 24 + 168

fn is_open(recipe: Recipe, hour: Int) -> Bool {
  today = hour.floor_div(24)
  match recipe {
    :always => true
    :weekly(shifts) => shifts.any(((weekday, shift)) => {
      [today - 1, today].any(day => day.floor_mod(7) == Int(weekday) and is_in(shift, day, hour))
    })
    :during(pairs) => pairs.any(((start, end)) => start <= hour < end)
    :from(start) => hour >= start
    :holidays(usual, days) => is_open(usual, hour) and not days.any(day => day == today)
    :special(usual, days) => {
      if days.any(((day, shifts)) => shifts.any(shift => is_in(shift, day, hour))) { return true }
      is_open(usual, hour) and not days.any(((day, _)) => day == today)
    }
    :union(a, b) => is_open(a, hour) or is_open(b, hour)
    :intersection(a, b) => is_open(a, hour) and is_open(b, hour)
    :difference(a, b) => is_open(a, hour) and not is_open(b, hour)
  }
}

fn is_in(shift: Shift, day: Int, hour: Int) -> Bool {
  0 <= hour - day * 24 - shift.opens < shift.length
}

// Walks from `start` until the amount is used up, or until a whole closed week shows that the
// calendar won't open again in that direction.
fn walk(recipe: Recipe, start: Int, amount: Int) -> Int? {
  var hour = start, left = amount.abs(), closed_for = 0
  while left > 0 {
    if closed_for >= 168 and not (first_hour <= hour <= last_hour) { return none }
    if is_open(recipe, if amount > 0 { hour } else { hour - 1 }) {
      left -= 1
      closed_for = 0
    } else {
      closed_for += 1
    }

    hour += amount.sign()
  }

  hour
}

fn stretches(recipe: Recipe, start: Int, end: Int) -> List<Stretch> {
  var found = List<Stretch>(), hour = start
  while hour < end {
    opened = hour
    while hour < end and is_open(recipe, hour) { hour += 1 }
    if hour > opened {
      found.push(Stretch { start: moment(opened), end: moment(hour) })
    }

    hour += 1
  }

  found
}

fn date(day: Int) -> Date {
  Date.of(2027, 1, 4)?.plus_days(day) else panic("out of range")
}

fn clock(hour: Int) -> TimeOfDay {
  TimeOfDay.of(hour.floor_mod(24), 0, 0) else panic("not an hour")
}

fn moment(hour: Int) -> LocalMoment { LocalMoment.of(date(hour.floor_div(24)), clock(hour)) }

fn hours(shift: Shift) -> Hours {
  Hours.of(clock(shift.opens), clock(shift.opens + shift.length)) catch _ { panic("equal times") }
}

fn build(recipe: Recipe) -> Calendar {
  match recipe {
    :always => Calendar.always_open()
    :weekly(shifts) =>
      Calendar.weekly(shifts.map(((day, shift)) => Opening { days: [day], hours: hours(shift) }))
    :during(pairs) => {
      forward = pairs.filter(((start, end)) => start < end)
      Calendar.open_during(forward.map(((start, end)) => Stretch {
        start: moment(start),
        end: moment(end),
      }))
    }
    :from(start) => Calendar.open_from(moment(start))
    :holidays(usual, days) => build(usual).with_holidays(days.map(day => date(day)))
    :special(usual, days) => build(usual).with_special_days(days.map(((day, shifts)) => {
      SpecialDay { date: date(day), hours: shifts.map(shift => hours(shift)) }
    }))
    :union(a, b) => build(a).union(build(b))
    :intersection(a, b) => build(a).intersection(build(b))
    :difference(a, b) => build(a).difference(build(b))
  }
}

test "a calendar is open when the model is" (recipe: Recipe) {
  calendar = build(recipe)
  for hour in first_hour..last_hour {
    expect calendar.is_open(moment(hour)) == is_open(recipe, hour)
  }
}

test "working time and stretches are the model's" (recipe: Recipe, start: Hour, end: Hour) {
  calendar = build(recipe)
  var total = 0s
  for hour in min(start, end)..max(start, end) {
    if is_open(recipe, hour) { total += 1h }
  }

  expect calendar.working_time(moment(start), moment(end)) == total * (end - start).sign()
  expect calendar.open_stretches(moment(start), moment(end)) == stretches(recipe, start, end)
}

test "deadlines and refusals are the model's" (recipe: Recipe, start: Hour, amount: Amount) {
  calendar = build(recipe)
  if walk(recipe, start, amount) is some(due) {
    deadline = calendar.deadline(moment(start), amount * 1h)
    expect deadline.due == moment(due)
    expect deadline.stretches == stretches(recipe, min(start, due), max(start, due))
    expect calendar.subtract(moment(start), -amount * 1h) == moment(due)
  } else if amount > 0 {
    expect calendar.deadline(moment(start), amount * 1h) fails :never_opens_again
  } else {
    expect calendar.deadline(moment(start), amount * 1h) fails :never_open_before
  }
}
