# worktime
A support desk promises an answer within eight working hours, and needs to know when that is. This Stet package works it out. You describe weekly hours, holidays and special days as a calendar, and it counts working time across nights, weekends and holidays. You can also combine calendars, for example to get the hours that two teams share.

## Getting a ticket's deadline
Add the package to your program with `stet add PATH/TO/worktime local/worktime`. Then make a calendar, and give `deadline` the moment at which the ticket came in and the working time that you promised. It returns the moment at which the ticket is due, and the open stretches that lead up to it.

```stet
import time { Date }
import local/worktime { Calendar, Hours, LocalMoment, Opening, monday_to_friday }

fn main() {
  new_year = Date.of(2027, 1, 1) else panic("not a date")
  office = Calendar.weekly([Opening { days: monday_to_friday, hours: Hours.parse("09:00-17:00") }])
  desk = office.with_holidays([new_year])

  received = LocalMoment.parse("2026-12-31T15:30") else panic("not a moment")
  deadline = desk.deadline(received, 8h)
  Console.print("due {deadline.due}")
  for stretch in deadline.stretches { Console.print("{stretch}") }
}
```
```
due 2027-01-04T15:30
2026-12-31T15:30 to 2026-12-31T17:00
2027-01-04T09:00 to 2027-01-04T15:30
```

If there's no such moment, as when the calendar never opens again, the call fails with a `Refusal` that says why.

demo/main.stet goes on to special days, the hours that two teams share, and catching a refusal. Build it with `stet build demo/main.stet -o tmp/demo`.

## Pausing a ticket
While a desk waits for its customer, the ticket's clock stops. Give the pauses to `deadline` straight from the ticket's log, or to `add` if you only need the moment.

```stet
import local/worktime { Calendar, Hours, LocalMoment, Opening, Pause, monday_to_friday }

fn at(text: Str) -> LocalMoment { LocalMoment.parse(text) else panic("not a moment") }

fn main() {
  office = Calendar.weekly([Opening { days: monday_to_friday, hours: Hours.parse("09:00-17:00") }])
  received = at("2027-01-04T15:30")
  pauses = [
    Pause { start: at("2027-01-05T10:00"), end: at("2027-01-05T12:00") },
    Pause { start: at("2027-01-05T14:00"), end: at("2027-01-05T14:00") },  // An instant reply.
  ]

  Console.print("due {office.add(received, 8h, pauses)}")
  for stretch in office.deadline(received, 8h, pauses).stretches { Console.print("{stretch}") }
}
```
```
due 2027-01-06T09:30
2027-01-04T15:30 to 2027-01-04T17:00
2027-01-05T09:00 to 2027-01-05T10:00
2027-01-05T12:00 to 2027-01-05T17:00
2027-01-06T09:00 to 2027-01-06T09:30
```

The answer, its stretches and any refusal are those of a calendar that's closed during the pauses. So the working time in a pause pushes the deadline back, and closed hours in it add nothing.
- There can be any number of pauses, in any order. Time that's in several of them counts once.
- Only paused time between the start and the deadline counts. A pause that begins just as the time runs out moves nothing.
- A pause that doesn't end after it starts counts for nothing. A log can have those when the clocks go back.
- For a ticket that's still on hold, end its pause at `LocalMoment.latest()`. Work that isn't done before the hold is refused as `:never_opens_again`.

## Making a calendar
Each call returns a new calendar, and any calendars can be combined.

| Call | When it's open |
|-|-|
| `Calendar.weekly(openings)` | In the same hours every week. |
| `Calendar.always_open()`, `never_open()` | Always, or never. |
| `Calendar.open_during(stretches)` | Only in those stretches. Making a `Stretch` that doesn't end after it starts panics. |
| `Calendar.open_from(moment)` | From then on. Use it to change or end weekly hours for good. |
| `a.with_holidays(dates)` | As `a`, but closed on those dates, from midnight to midnight. |
| `a.with_holiday_rules(list)` | As `a`, but closed on the list's holidays and substitutes, from midnight to midnight, and in its half days. |
| `a.with_special_days(days)` | As `a`, but those dates have their own hours in place of all that `a` has from midnight to midnight. Hours that run past midnight are added to the next date, even if `a` has a holiday there. |
| `a.union(b)` | When either is. |
| `a.intersection(b)` | When both are. |
| `a.difference(b)` | When `a` is and `b` isn't. |

Hours come from `Hours.parse("09:00-17:00")` or `Hours.of(opens, closes)`. They include their opening and not their closing. `22:00-06:00` runs into the next day, and `00:00-24:00` is a whole day. Equal times are refused, since they could mean all day or closed.

## Asking a calendar
| Call | What it returns |
|-|-|
| `is_open(moment)` | Whether it's open. |
| `working_time(from, to)` | The open time between them, which is negative if `to` is earlier. |
| `add(start, amount)`, `add(start, amount, pauses)` | The earliest moment by which that much working time has passed. Eight hours from 09:00 is 17:00, and not the next morning. |
| `subtract(end, amount)` | The latest moment that leaves that much working time before `end`. |
| `deadline(start, amount)`, `deadline(start, amount, pauses)` | What `add` does, with the open stretches that it consumed. |
| `open_stretches(from, to)` | The open stretches in a period. |

An amount of `0s` gives back the same moment, even on a calendar that never opens again. A negative amount counts the other way, so give one to `add` to count back over pauses.

A `Refusal` has one of three reasons:
- `:never_opens_again` means that the calendar closes for good too soon, or that the ticket is on hold.
- `:never_open_before` means the same when counting back.
- `:out_of_range` means that the calendar has the time, but the answer is outside the years 0 to 9999.

## Holidays that come back every year
Describe them once, as a list of rules, and close any calendar by it. These are England's bank holidays:

```stet
import time { Date }
import local/worktime {
  Calendar, HolidayList, HolidayRule, Hours, LocalMoment, Opening, monday_to_friday,
}

fn main() {
  england = HolidayList([
    HolidayRule(:date(month: 1, day: 1), :next_free_substitute),
    HolidayRule(:easter, moved_by: -2),
    HolidayRule(:easter, moved_by: 1),
    HolidayRule(:nth(1, :monday, month: 5)),
    HolidayRule(:last(:monday, month: 5)),
    HolidayRule(:last(:monday, month: 8)),
    HolidayRule(:date(month: 12, day: 25), :next_free_substitute),
    HolidayRule(:date(month: 12, day: 26), :next_free_substitute),
  ])

  first = Date.of(2027, 1, 1) else panic("not a date")
  last = Date.of(2027, 12, 31) else panic("not a date")
  for date in england.dates(first, last) { Console.print("{date}") }

  office = Calendar.weekly([Opening { days: monday_to_friday, hours: Hours.parse("09:00-17:00") }])
  desk = office.with_holiday_rules(england)
  received = LocalMoment.parse("2028-12-22T15:30") else panic("not a moment")
  Console.print("due {desk.add(received, 8h)}")
}
```
```
2027-01-01
2027-03-26
2027-03-29
2027-05-03
2027-05-31
2027-08-30
2027-12-25
2027-12-26
2027-12-27
2027-12-28
due 2028-12-27T15:30
```

Put all of one desk's rules in one list. Two lists can put their substitutes on the same day, and the desk then loses a day off. [Holiday rules in full](#holiday-rules-in-full) says what else a rule can do.

## What's proved
These hold for every calendar, moment, amount and list of pauses. They're about time as the local clock shows it, and they start from what `parse` returned, since reading text is only tested.

**Working time and deadlines.** For a call with pauses, working time here means the time that's open and in no pause. With no pauses, all the open time counts.
- Working time is the count of open microseconds, and is exactly the sum of its parts, wherever the period is cut.
- For a positive amount, `add` gives the earliest moment with enough working time, and `subtract` the latest. A negative amount counts the other way, and `0s` gives back the same moment.
- They refuse exactly when there's too little working time between the moment given and `latest()`, or `earliest()` when counting back. So a calendar that never opens again refuses to add any positive amount.
- A refusal's reason is true. It's `:out_of_range` exactly when there would be enough working time on a clock with no first or last year, as described under [The ends of the clock](#the-ends-of-the-clock).
- A stretch that ends at `latest()` is open exactly when `open_from` its start is, on that clock too.
- `deadline` gives the moment or the refusal that `add` does. `add`, `subtract` and `deadline` always finish.
- Stretches are in order, never touch, and cover exactly the working time in their period. A deadline's stretches add up to its amount, whichever way it counts.
- Reordering pauses, repeating one, or adding one that doesn't end after it starts never changes a due moment, its stretches or a refusal.
- For a positive amount, pauses never make a deadline earlier.

**Calendars and holidays.**
- Each calendar is open exactly when the table under "Making a calendar" says. Hours fall at their times on their weekday or special date, and a holiday closes just its date.
- A holiday rule falls on exactly the dates that its day, move and years describe. Easter is a Sunday from 22 March to 25 April, but which one is only tested.
- A list has exactly the holidays, substitutes and half days described under "Holiday rules in full". A next-free substitute is never a weekend day, or another holiday or substitute of its list.
- A rule or a list is refused exactly when it has one of the mistakes named there.
- A calendar closed by rules loses exactly the listed dates and the closed part of its half days, and nothing else changes.
- `dates` lists in order, with each date once. Whether it lists a date never depends on the rules' order, a repeated rule, or which period around that date is asked for.

**Moments and panics.**
- A moment from `LocalMoment.of` gives back its date and time. `plus` and `since` are exact, and `plus` gives none only past `earliest()` or `latest()`.
- No call into the package panics, whatever its pauses. But your own code panics if it builds a `Stretch` that doesn't end after it starts.

The proofs assume that memory doesn't run out, and take Stet's standard library at its word, as for which date and weekday a day has. A claim about one call is at the top of its function, and those that relate several calls are in laws/.

## What's only tested
- Tests check how moments and hours are read, and how moments, stretches and refusals are printed.
- They check that `earliest()` and `latest()` are the very ends of the years 0 to 9999, what `monday_to_friday` and `Hours.all_day()` hold, and the `date()` and `time()` of a moment between two milliseconds.
- They compare Easter with another formula in all ten thousand years. They also check the defaults of a rule and a list, which reason a mistake is given, and how that prints.
- test/examples.sh runs the demo and every example on this page, and checks what they print.
- Nothing about speed or memory is proved. [Costs](#costs) gives the limits that are tested.

As a check on the claims themselves, tests/model.tests and tests/holiday_model.tests compare random calendars, pauses and holiday rules with slow models, at both ends of the years 0 to 9999 and in between.

## Holiday rules in full
**The day** is `:date(month, day)`, `:nth(count, weekday, month)` for the first to the fifth, `:last(weekday, month)`, or `:easter` for Easter Sunday by the Gregorian reckoning. `moved_by` moves it by up to 366 days either way. A year without the day, such as 29 February or a fifth Monday, gives no holiday.

**The years** are 0 to 9999, unless you give `first_year` or `last_year`, which are included, or `skipped_years`. They go by the year of the day named, before any move or substitute. A date that lands outside 0 to 9999 is dropped, and gets no substitute.

**A rule's second argument** says how it's kept:

| Observance | What it closes |
|-|-|
| `:no_substitute`, the default | Its date. |
| `:nearest_substitute` | Its date, and if that's a weekend day, the closest day that isn't. That's the later on a tie, even if it's already a holiday. |
| `:next_free_substitute` | Its date, and if that's a weekend day, the first later day that isn't a weekend day, a holiday of the list or another substitute. These are placed in date order, after the nearest ones. |
| `:half_day_from(time_of_day)` | Only from then until midnight. It opens nothing, leaves a night shift's hours after midnight open, and counts as free for other rules' substitutes. |

The weekend is Saturday and Sunday, unless you write something like `HolidayList(rules, weekend: [:friday, :saturday])`. A date that several rules give gets at most one substitute of each kind. Substitutes go by the list alone, and never by a calendar's hours or its other holidays.

**`list.dates(from, to)`** gives the holidays and substitutes between two dates, both included, in order and each once. It leaves out dates that are only half days, and is empty if `to` is earlier.

**A mistake** fails with an `InvalidHolidays` that says why: a day that no year has, a month, count, move or year out of range, a first year after the last, or a seven-day weekend. A half day with a substitute can't be written.

## Night shifts and summer time
Holidays and special days go by dates, and not by shifts. If the usual hours are `22:00-06:00`, a special Tuesday of `22:00-02:00` ends Monday's shift at midnight, and Tuesday's still runs until 06:00. To cancel or shorten one night shift, subtract a stretch with `difference` and `open_during`.

A `LocalMoment` is what one local clock shows, to the microsecond. To get one from an instant, convert it with the `zone` package, as in `wall = my_zone.to_local(Clock.now())` and then `LocalMoment.of(wall.date, wall.time)`. Its `date()` and `time()` go the other way.

Moments and calendars have no time zone, and every day has 24 hours, so a shift across a change to or from summer time counts as the clock shows it. A deadline can fall in the hour that's skipped or repeated. When the clocks go back, a later instant can have an earlier reading, so the working time up to it can be negative.

## The ends of the clock
Moments run from `LocalMoment.earliest()`, the start of the year 0, to `LocalMoment.latest()`, the last microsecond of 9999. Any answer outside them is refused, even the midnight after 9999-12-31. The reason depends on what the calendar would do on a clock with no first or last year:
- Weekly hours go on forever, in both directions.
- A stretch or a pause that ends at `latest()` has no end. It takes in that moment and all time after it, just as `open_from` does. So to shut a desk for good, take away `open_from` or such a stretch.
- A stretch, a pause or an `open_from` that starts at `earliest()` has no beginning.
- Other stretches and pauses, holidays, holiday rules and special days stop with the years 0 to 9999, though a special night on the last date runs past them.

So a desk whose holidays close all of its remaining hours would open again in the year 10000, and is refused as `:out_of_range`. One that's open only on holidays is refused as `:never_opens_again` once they run out. The same goes for counting back.

If a calendar is still open as the year 9999 ends, and closes for good that night, the reason is `:out_of_range` if its last hours would be enough, and `:never_opens_again` if they wouldn't.

## Costs
**Asking a calendar is quick, however far away the answer is.** `is_open`, `working_time`, `add` and `subtract` skip whole weeks at once, and find holidays by binary search. `deadline` and `open_stretches` also take time and memory for each stretch, however long the gaps between them. A call sorts its pauses, and makes a few binary searches for each.

**Making a calendar copies the one that it starts from.** So make it once, pass many holidays in one call, and give a ticket's pauses to `add` or `deadline`, which make no calendar.

**Holiday rules take time and memory for each year that they hold in.** England's come to 88,550 dates and about 6 MB, and so does each calendar that's made from them. Holidays in years that are cut away cost nothing, so cut a calendar down before you make many others from it. Made from England's, 200 people's calendars take 1.2 GB without a cut like this one, and about 11 MB with it.

```stet
import time { Date }
import local/worktime {
  Calendar, HolidayList, HolidayRule, Hours, LocalMoment, Opening, Stretch, monday_to_friday,
}

fn at(text: Str) -> LocalMoment { LocalMoment.parse(text) else panic("not a moment") }

fn main() {
  office = Calendar.weekly([Opening { days: monday_to_friday, hours: Hours.parse("09:00-17:00") }])
  christmas = HolidayRule(:date(month: 12, day: 25), :next_free_substitute)
  desk = office.with_holiday_rules(HolidayList([christmas]))

  years = Stretch { start: at("2027-01-01T00:00"), end: at("2030-01-01T00:00") }
  cut = desk.intersection(Calendar.open_during([years]))

  leave = Date.of(2027, 12, 28) else panic("not a date")
  person = cut.with_holidays([leave])
  Console.print("due {person.add(at("2027-12-24T15:30"), 8h)}")
}
```
```
due 2027-12-29T15:30
```

The cut calendar is closed outside its years, so work that runs past them is refused as `:never_opens_again`.

**A change that's been undone, such as a cancelled booking, costs nothing more.** The exception is a period that was closed from one lasting change to the next, such as all the time between two holidays, and then reopened by stretches or special days: it's kept as those. Reopen it by `union` with the earlier calendar to avoid that.

**Uniting people whose hours don't overlap takes time that grows with the square of their number.** That's because a calendar keeps a whole week of hours for each different mix of who's away.

These figures are rough, and were measured on one machine. Where there's a limit, test/speed.stet or test/making.stet checks it.

| Job | Measured | Limit |
|-|-|-|
| A near deadline on plain office hours | Under 0.2 µs | |
| A near or far deadline, with up to 521,775 holidays, 302,400 stretches a week or twenty rules | Up to 5 times as long | 40 times |
| Listing one stretch that lasts thousands of years, or follows a gap or a pause that long | Up to 5 times as long as a near one | 40 times |
| The due moments of 100,000 tickets with three pauses each, on England's calendar | 90 ms, or 150 ms if they're spread over 7,900 years | Under 1 s |
| Combining plain office hours | 1 µs | |
| Making a calendar from twenty rules | 50 ms | Under 1 s |
| Combining England's uncut calendar | 3 ms with a few stretches or holidays, or 6 ms with weekly hours | |
| 1,000 unions of a stretch with three years of England's calendar | 3 ms | Under 0.2 s |
| 200 calendars with 25 days of leave each, made from those three years | 11 MB | Under 50 MB |
| Booking and cancelling 40,000 stretches of office hours | 0.1 s | Under 2 s |
| Uniting 280 people one by one, each with a weekday slot of their own and about 75 days of leave in three years | 3 s | Under 10 s |

test/scale.stet checks the answers of the largest calendars, such as one with all 3.65 million dates special, which takes up to 2 s and under 1 GB. core/timeline.tests checks that time that's cut away, and undone changes to weekly hours, leave nothing behind.
