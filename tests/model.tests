// Compares the package with a slow model that walks a clock with no first or last year. The model
// counts microseconds from the start of a World's three weeks, which hold all that isn't weekly.

import time { Date, TimeOfDay }
import worktime {
  Calendar, Hours, LocalMoment, Opening, Pause, Refusal, SpecialDay, Stretch, Weekday,
}

const hour = 3_600_000_000
const day = 24 * hour
const week = 7 * day

// The days in the years 0 to 9999, of which the first is a Saturday.
const all_days = 3_652_425

type Day = Int where 0 <= it < 21
type FirstDay = Int where 0 <= it <= all_days - 21
type PartOfHour = Int where 0 <= it < hour

// Whole hours are drawn apart from the rest, so that times are often equal or nearly so.
// Hour 504 stands for the very last microsecond of the three weeks, and hour -1 for the first.
data Time { hours: Int where -1 <= it <= 504, rest: PartOfHour = 0 }
data Amount { hours: Int where -60 <= it <= 60, rest: PartOfHour = 0 }
data ClockTime { hours: Int where 0 <= it < 24, ms: Int where 0 <= it < 3_600_000 }

// Equal times stand for a shift of the whole day, from midnight to midnight.
data Shift { opens: ClockTime, closes: ClockTime }

type Recipe =
  | always
  | weekly(List<(Weekday, Shift)>)
  | during(List<(Time, Time)>)
  | from(Time)
  | holidays(Recipe, List<Day>)
  | special(Recipe, List<(Day, List<Shift>)>)
  | union(Recipe, Recipe)
  | intersection(Recipe, Recipe)
  | difference(Recipe, Recipe)

// Where a recipe is tried. `first_day` counts from January 1 of the year 0.
data World { first_day: FirstDay, has_whole_hours: Bool }

// The first three weeks of the year 0, those from January 4, 2027, the last of 9999, and any
// others.
fn worlds(other: FirstDay) -> List<World> {
  first_days: List<FirstDay> = [0, 740_350, all_days - 21, other]
  first_days.flat_map(first_day => [true, false].map(has_whole_hours => World {
    first_day,
    has_whole_hours,
  }))
}

fn World.micros(self, hours: Int, rest: Int) -> Int {
  hours * hour + if @has_whole_hours { 0 } else { rest }
}

fn World.at(self, when: Time) -> Int {
  match when.hours {
    -1 => 0
    504 => 3 * week - 1
    else => @micros(when.hours, when.rest)
  }
}

// What starts at the earliest moment has no beginning, and what ends at the latest has no end.
fn World.has_begun(self, start: Time, now: Int) -> Bool {
  now >= @at(start) or not @is_in_range(@at(start) - 1)
}

fn World.has_ended(self, end: Time, now: Int) -> Bool {
  now >= @at(end) and @is_in_range(@at(end) + 1)
}

// When a shift opens and closes, counted from the midnight before it.
fn World.bounds(self, shift: Shift) -> (Int, Int) {
  opens = @micros(shift.opens.hours, shift.opens.ms * 1000)
  closes = @micros(shift.closes.hours, shift.closes.ms * 1000)
  if opens == closes { return (0, day) }
  (opens, if opens < closes { closes } else { closes + day })
}

fn World.is_in(self, shift: Shift, on: Int, now: Int) -> Bool {
  (opens, closes) = @bounds(shift)
  opens <= now - on * day < closes
}

fn World.weekday(self, on: Int) -> Weekday {
  names: List<Weekday> = [:saturday, :sunday, :monday, :tuesday, :wednesday, :thursday, :friday]
  names[(@first_day + on).floor_mod(7)]
}

fn World.is_open(self, recipe: Recipe, now: Int) -> Bool {
  today = now.floor_div(day)
  match recipe {
    :always => true
    :weekly(shifts) => shifts.any(((weekday, shift)) => {
      [today - 1, today].any(on => @is_in(shift, on, now) and @weekday(on) == weekday)
    })
    :during(pairs) => pairs.any(((start, end)) => {
      @at(start) < @at(end) and @has_begun(start, now) and not @has_ended(end, now)
    })
    :from(start) => @has_begun(start, now)
    :holidays(usual, days) => @is_open(usual, now) and not days.any(on => on == today)
    :special(usual, days) => {
      if days.any(((on, shifts)) => shifts.any(shift => @is_in(shift, on, now))) { return true }
      @is_open(usual, now) and not days.any(((on, _)) => on == today)
    }
    :union(a, b) => @is_open(a, now) or @is_open(b, now)
    :intersection(a, b) => @is_open(a, now) and @is_open(b, now)
    :difference(a, b) => @is_open(a, now) and not @is_open(b, now)
  }
}

// The times of day that a recipe mentions. It can only open or close at those, and at midnight.
fn World.times_of_day(self, recipe: Recipe) -> List<Int> {
  match recipe {
    :always => []
    :weekly(shifts) => shifts.flat_map(((_, shift)) => @ends(shift))
    :during(pairs) => pairs.flat_map(((start, end)) => [@at(start) % day, @at(end) % day])
    :from(start) => [@at(start) % day]
    :holidays(usual, _) => @times_of_day(usual)
    :special(usual, days) =>
      @times_of_day(usual) + days.flat_map(((_, shifts)) => shifts.flat_map(shift => @ends(shift)))
    :union(a, b) | :intersection(a, b) | :difference(a, b) => @times_of_day(a) + @times_of_day(b)
  }
}

fn World.ends(self, shift: Shift) -> List<Int> {
  (opens, closes) = @bounds(shift)
  [opens, closes % day]
}

// `cuts` divides every day into pieces that are wholly open or wholly closed.
data Model { world: World, recipe: Recipe, cuts: List<Int> }

fn World.model(self, recipe: Recipe) -> Model {
  Model { world: self, recipe, cuts: (@times_of_day(recipe) + [0, day]).sorted() }
}

// Returns the start and the end of the piece that `now` is in.
fn Model.piece(self, now: Int) -> (Int, Int) {
  midnight = now - now.floor_mod(day)
  index = @cuts.find_where(cut => midnight + cut > now) else panic("a day ends with a cut")
  (midnight + @cuts[index - 1], midnight + @cuts[index])
}

fn Model.is_open(self, now: Int) -> Bool { @world.is_open(@recipe, now) }

fn Model.open_runs(self, start: Int, end: Int) -> List<(Int, Int)> {
  var runs = List<(Int, Int)>(), now = start
  while now < end {
    opened = now
    while now < end and @is_open(now) { now = @piece(now).1 }
    if now > opened { runs.push((opened, min(now, end))) }
    now = @piece(now).1
  }

  runs
}

fn Model.open_time(self, one: Int, other: Int) -> Int {
  @open_runs(min(one, other), max(one, other)).sum(((start, end)) => end - start)
}

fn Model.stretches(self, from: Int, to: Int) -> List<Stretch> {
  @open_runs(from, to)
    .map(((start, end)) => Stretch { start: @world.moment(start), end: @world.moment(end) })
}

// Walks from `start` until the amount is used up. Once it has left the three weeks behind, every
// week is the same, so it measures one and skips the rest, or gives up if that one is closed.
fn Model.walk(self, start: Int, amount: Int) -> Int? {
  var now = start, left = amount.abs(), has_skipped = false
  while left > 0 {
    if not has_skipped and not (-week <= now <= 4 * week + day) {
      each_week = @open_time(now, now + amount.sign() * week)
      if each_week == 0 { return none }

      // A million weeks are out of range from anywhere, and many more would overflow.
      weeks = (left - 1) / each_week
      if weeks > 1_000_000 { return amount.sign() * 1_000_000 * week }
      now += amount.sign() * weeks * week
      left -= weeks * each_week
      has_skipped = true
    }

    next = if amount > 0 { now } else { now - 1 }
    var step = if amount > 0 { @piece(next).1 - now } else { now - @piece(next).0 }
    if @is_open(next) {
      step = min(step, left)
      left -= step
    }

    now += amount.sign() * step
  }

  now
}

fn World.is_in_range(self, now: Int) -> Bool { 0 <= @first_day * day + now < all_days * day }

fn World.date(self, on: Int) -> Date {
  Date.of(0, 1, 1)?.plus_days(@first_day + on) else panic("out of range")
}

fn clock(now: Int) -> TimeOfDay { TimeOfDay.from_ms_since_midnight(now.floor_mod(day) / 1000) }

fn World.moment(self, now: Int) -> LocalMoment {
  whole_ms = LocalMoment.of(@date(now.floor_div(day)), clock(now))
  whole_ms.plus(now.floor_mod(1000) * 1us) else panic("out of range")
}

fn World.hours(self, shift: Shift) -> Hours {
  (opens, closes) = @bounds(shift)
  if closes - opens == day { return Hours.all_day() }
  Hours.of(clock(opens), clock(closes)) catch _ { panic("equal times") }
}

fn World.build(self, recipe: Recipe) -> Calendar {
  match recipe {
    :always => Calendar.always_open()
    :weekly(shifts) =>
      Calendar.weekly(shifts.map(((on, shift)) => Opening { days: [on], hours: @hours(shift) }))
    :during(pairs) => {
      forward = pairs.filter(((start, end)) => @at(start) < @at(end))
      Calendar.open_during(forward.map(((start, end)) => Stretch {
        start: @moment(@at(start)),
        end: @moment(@at(end)),
      }))
    }
    :from(start) => Calendar.open_from(@moment(@at(start)))
    :holidays(usual, days) => @build(usual).with_holidays(days.map(on => @date(on)))
    :special(usual, days) => @build(usual).with_special_days(days.map(((on, shifts)) => {
      SpecialDay { date: @date(on), hours: shifts.map(shift => @hours(shift)) }
    }))
    :union(a, b) => @build(a).union(@build(b))
    :intersection(a, b) => @build(a).intersection(@build(b))
    :difference(a, b) => @build(a).difference(@build(b))
  }
}

// `subtract` takes no pauses, so it's only asked when there are none.
fn expect_same_deadline(
  calendar: Calendar,
  model: Model,
  start: Int,
  amount: Int,
  pauses: [Pause] = [],
) {
  from = model.world.moment(start)
  answer = model.walk(start, amount)
  if answer is some(due) and model.world.is_in_range(due) {
    expect calendar.add(from, amount * 1us, pauses) == model.world.moment(due)
    if pauses.is_empty() {
      expect calendar.subtract(from, -amount * 1us) == model.world.moment(due)
    }

    // An hour a week is done by then. A second a week would have too many stretches to walk.
    if (due - start).abs() <= 65 * week {
      deadline = calendar.deadline(from, amount * 1us, pauses)
      expect deadline.due == model.world.moment(due)
      expect deadline.stretches == model.stretches(min(start, due), max(start, due))
    }

    return
  }

  closed: Refusal = if amount > 0 { :never_opens_again } else { :never_open_before }
  reason: Refusal = if answer is none { closed } else { :out_of_range }
  expect calendar.add(from, amount * 1us, pauses) fails reason
  if pauses.is_empty() { expect calendar.subtract(from, -amount * 1us) fails reason }
  expect calendar.deadline(from, amount * 1us, pauses) fails reason
}

test "a calendar is open when the model is" (recipe: Recipe, first_day: FirstDay) {
  for world in worlds(first_day) {
    calendar = world.build(recipe)
    model = world.model(recipe)
    var now = -week
    while now < 4 * week + day {
      end = model.piece(now).1
      if world.is_in_range(now) {
        for inside in [now, (now + end).floor_div(2), end - 1] {
          expect calendar.is_open(world.moment(inside)) == model.is_open(inside)
        }
      }

      now = end
    }
  }
}

test "working time and stretches are the model's" (
  recipe: Recipe,
  first_day: FirstDay,
  from: Time,
  to: Time,
) {
  for world in worlds(first_day) {
    calendar = world.build(recipe)
    model = world.model(recipe)
    for (start, end) in [(world.at(from), world.at(to)), (0, 3 * week - 1)] {
      expect calendar.working_time(world.moment(start), world.moment(end))
        == model.open_time(start, end) * (end - start).sign() * 1us
      expect calendar.open_stretches(world.moment(start), world.moment(end))
        == model.stretches(start, end)
    }
  }
}

test "deadlines and refusals are the model's" (
  recipe: Recipe,
  first_day: FirstDay,
  start: Time,
  amount: Amount,
) {
  for world in worlds(first_day) {
    micros = world.micros(amount.hours, amount.rest)
    expect_same_deadline(world.build(recipe), world.model(recipe), world.at(start), micros)
  }
}

// A drawn amount is seldom the one at which an answer turns into a refusal, or one reason into
// another.
test "deadlines and refusals that just use up the three weeks, or the night after, are the model's" (
  recipe: Recipe,
  first_day: FirstDay,
  from: Time,
) {
  for world in worlds(first_day) {
    calendar = world.build(recipe)
    model = world.model(recipe)
    start = world.at(from)
    for end in [0, 3 * week, 3 * week + day] {
      all_of_it = model.open_time(start, end) * (end - start).sign()
      for extra in -1..=1 {
        expect_same_deadline(calendar, model, start, all_of_it + extra)
      }
    }
  }
}

// The model's clock runs when the calendar is open and no pause has begun without ending. The drawn
// pauses may be empty or backwards, overlap, and lie on either side of the start.
test "a paused ticket's deadlines and refusals are the model's, with its pauses in either order" (
  recipe: Recipe,
  first_day: FirstDay,
  from: Time,
  amount: Amount,
  logged: List<(Time, Time)>,
) {
  for world in worlds(first_day) {
    calendar = world.build(recipe)
    model = world.model(:difference(recipe, :during(logged)))
    pauses = logged.map(((start, end)) => Pause {
      start: world.moment(world.at(start)),
      end: world.moment(world.at(end)),
    })

    start = world.at(from)
    micros = world.micros(amount.hours, amount.rest)
    expect_same_deadline(calendar, model, start, micros, pauses)
    expect_same_deadline(calendar, model, start, micros, pauses.reversed())

    // These amounts run out just as a pause begins, or just use up the three weeks.
    for end in logged.first_items(2).map(pair => world.at(pair.0)) + [0, 3 * week] {
      all_of_it = model.open_time(start, end) * (end - start).sign()
      for extra in -1..=1 {
        expect_same_deadline(calendar, model, start, all_of_it + extra, pauses)
      }
    }
  }
}
