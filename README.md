# worktime
A Stet package for working time. Describe weekly hours, holidays and special days, combine calendars, and ask when eight working hours will have passed.

Add it to your program with `stet add PATH/TO/worktime local/worktime`.

```stet
import time { Date }
import local/worktime { Calendar, Hours, LocalMoment, Opening, monday_to_friday }

fn main() {
  new_year = Date.of(2027, 1, 1) else panic("not a date")
  office = Calendar.weekly([Opening { days: monday_to_friday, hours: Hours.parse("09:00-17:00") }])
  desk = office.with_holidays([new_year])

  received = LocalMoment.parse("2026-12-31T15:30") else panic("not a moment")
  deadline = desk.deadline(received, 8h)
  Console.print("due {deadline.due}")
  for stretch in deadline.stretches { Console.print("{stretch}") }
}
```
```
due 2027-01-04T15:30
2026-12-31T15:30 to 2026-12-31T17:00
2027-01-04T09:00 to 2027-01-04T15:30
```

demo/main.stet goes on to special days, the hours that two teams share, and a refusal. Build it with `stet build demo/main.stet -o tmp/demo`.

## Making a calendar
Each call returns a new calendar, and any calendars can be combined.

| Call | When it's open |
|-|-|
| `Calendar.weekly(openings)` | In the same hours every week. |
| `Calendar.always_open()`, `never_open()` | Always, or never. |
| `Calendar.open_during(stretches)` | Only in those stretches. Making a `Stretch` that doesn't end after it starts panics. |
| `Calendar.open_from(moment)` | From then on. Use it to change or end weekly hours for good. |
| `a.with_holidays(dates)` | As `a`, but closed on those dates, from midnight to midnight. |
| `a.with_holiday_rules(list)` | As `a`, but closed on the list's holidays and substitutes, from midnight to midnight, and in its half days. |
| `a.with_special_days(days)` | As `a`, but those dates have their own hours in place of all that `a` has from midnight to midnight. Hours that run past midnight are added to the next date, even if `a` has a holiday there. |
| `a.union(b)` | When either is. |
| `a.intersection(b)` | When both are. |
| `a.difference(b)` | When `a` is and `b` isn't. |

A stretch that ends at `LocalMoment.latest()` has no end: it takes in that moment and all time after it, just as `open_from` does. Likewise, a stretch or an `open_from` that starts at `LocalMoment.earliest()` has no beginning.

Hours come from `Hours.parse("09:00-17:00")` or `Hours.of(opens, closes)`. They include their opening and not their closing. `22:00-06:00` runs into the next day, and `00:00-24:00` is a whole day. Equal times are refused, since they could mean all day or closed.

Holidays and special days go by dates, and not by shifts. If the usual hours are `22:00-06:00`, a special Tuesday of `22:00-02:00` ends Monday's shift at midnight, and Tuesday's still runs until 06:00. To cancel or shorten one night shift, subtract a stretch with `difference` and `open_during`.

## Holidays that come back every year
Describe them once, as a list of rules, and close any calendar by it. These are England's bank holidays:

```stet
import time { Date }
import local/worktime {
  Calendar, HolidayList, HolidayRule, Hours, LocalMoment, Opening, monday_to_friday,
}

fn main() {
  england = HolidayList([
    HolidayRule(:date(month: 1, day: 1), :next_free_substitute),
    HolidayRule(:easter, moved_by: -2),
    HolidayRule(:easter, moved_by: 1),
    HolidayRule(:nth(1, :monday, month: 5)),
    HolidayRule(:last(:monday, month: 5)),
    HolidayRule(:last(:monday, month: 8)),
    HolidayRule(:date(month: 12, day: 25), :next_free_substitute),
    HolidayRule(:date(month: 12, day: 26), :next_free_substitute),
  ])

  first = Date.of(2027, 1, 1) else panic("not a date")
  last = Date.of(2027, 12, 31) else panic("not a date")
  for date in england.dates(first, last) { Console.print("{date}") }

  office = Calendar.weekly([Opening { days: monday_to_friday, hours: Hours.parse("09:00-17:00") }])
  desk = office.with_holiday_rules(england)
  received = LocalMoment.parse("2028-12-22T15:30") else panic("not a moment")
  Console.print("due {desk.add(received, 8h)}")
}
```
```
2027-01-01
2027-03-26
2027-03-29
2027-05-03
2027-05-31
2027-08-30
2027-12-25
2027-12-26
2027-12-27
2027-12-28
due 2028-12-27T15:30
```

**The day** is `:date(month, day)`, `:nth(count, weekday, month)` for the first to the fifth, `:last(weekday, month)`, or `:easter` for Easter Sunday by the Gregorian reckoning. `moved_by` moves it by up to 366 days either way. A year without the day, such as 29 February or a fifth Monday, gives no holiday.

**The years** are 0 to 9999, unless you give `first_year` or `last_year`, which are included, or `skipped_years`. They go by the year of the day named, before any move or substitute. A date that lands outside 0 to 9999 is dropped, and gets no substitute.

**A rule's second argument** says how it's kept:

| Observance | What it closes |
|-|-|
| `:no_substitute`, the default | Its date. |
| `:nearest_substitute` | Its date, and if that's a weekend day, the closest day that isn't. That's the later on a tie, even if it's already a holiday. |
| `:next_free_substitute` | Its date, and if that's a weekend day, the first later day that isn't a weekend day, a holiday of the list or another substitute. These are placed in date order, after the nearest ones. |
| `:half_day_from(time_of_day)` | Only from then until midnight. It opens nothing, leaves a night shift's hours after midnight open, and counts as free for other rules' substitutes. |

The weekend is Saturday and Sunday, unless you write something like `HolidayList(rules, weekend: [:friday, :saturday])`. A date that several rules give gets at most one substitute of each kind. Substitutes go by the list alone, and never by a calendar's hours or its other holidays.

**Put all of one desk's rules in one list.** Two lists can put their substitutes on the same day, and the desk then loses a day off. With 25 December in one list and 26 December in another, both next-free substitutes fall on 27 December 2027. In one list, they're the 27th and the 28th.

**`list.dates(from, to)`** gives the holidays and substitutes between two dates, both included, in order and each once. It leaves out dates that are only half days, and is empty if `to` is earlier.

**A mistake** fails with an `InvalidHolidays` that says why: a day that no year has, a month, count, move or year out of range, a first year after the last, or a seven-day weekend. A half day with a substitute can't be written.

**What it costs.** The calendar holds every holiday of all ten thousand years, which for England is 88,550 dates and about 6 MB. Deadlines find them by binary search, but each call that combines the calendar, or gives it more holidays or special days, goes through all of them and makes a result as large. On one machine, England's took about 20 ms to make, and 3 ms for each `union`, `intersection` or `difference` with a few stretches or holidays, or up to 5 ms with weekly hours, where plain office hours take about 1 µs. So make it once, and give a ticket's pauses to `add` or `deadline`, which make no calendar. Time and memory grow with the number of rules and the years that they hold in.

**Cut it down** to the years that matter before you make many calendars from it. Holidays in the years that are cut away cost nothing:

    years = Calendar.open_during([Stretch { start: new_year_2027, end: new_year_2030 }])
    cut = desk.intersection(years)
    person = cut.with_holidays(leave)

200 such people take 1.2 GB without the cut, and under 15 MB with it. A union with the cut calendar takes about 3 µs. It's closed outside those years, so work that runs past them is refused as `:never_opens_again`.

## Asking it
| Call | What it returns |
|-|-|
| `is_open(moment)` | Whether it's open. |
| `working_time(from, to)` | The open time between them, which is negative if `to` is earlier. |
| `add(start, amount)`, `add(start, amount, pauses)` | The earliest moment by which that much working time has passed. Eight hours from 09:00 is 17:00, and not the next morning. |
| `subtract(end, amount)` | The latest moment that leaves that much working time before `end`. |
| `deadline(start, amount)`, `deadline(start, amount, pauses)` | What `add` does, with the open stretches that it consumed. |
| `open_stretches(from, to)` | The open stretches in a period. |

An amount of `0s` gives back the same moment, even on a calendar that never opens again, and a negative one counts the other way. If there's no such moment, the call fails with a `Refusal`: `:never_opens_again` if the calendar closes for good too soon, `:never_open_before` for the same when counting back, or `:out_of_range` if the calendar has the time but the answer is outside the years 0 to 9999.

Holidays and their rules stop with the years 0 to 9999, while weekly hours go on. So a desk whose holidays close all of its remaining hours would open again in the year 10000, and is refused as `:out_of_range`. One that's open only on holidays is refused as `:never_opens_again` once they run out. The same goes for counting back. If a calendar is still open as the year 9999 ends, and closes for good that night, the reason is `:out_of_range` if its last hours would be enough, and `:never_opens_again` if they wouldn't. To shut a desk for good, take away `open_from`, or a stretch that ends at `latest()`.

The first four calls skip whole weeks at once, and find holidays by binary search. The last two take time and memory for each stretch, however long the gaps between them. Making a calendar copies the one that it starts from, so pass many holidays in one call. A change that's been undone, such as a cancelled booking, is dropped and costs nothing more. The exception is a period that was closed from one lasting change to the next, such as all the time between two holidays, and then reopened by stretches or special days: it's kept as those. Reopen it by `union` with the earlier calendar to avoid that.

A calendar keeps a whole week of hours for each different mix of who's away. So where people's hours don't overlap, the time to unite them grows with the square of their number. 280 people with three years of leave took about 3.5 s.

## Pausing a ticket
While a desk waits for its customer, the ticket's clock stops. Give `add` or `deadline` the pauses, straight from the ticket's log:

```stet
import local/worktime { Calendar, Hours, LocalMoment, Opening, Pause, monday_to_friday }

fn at(text: Str) -> LocalMoment { LocalMoment.parse(text) else panic("not a moment") }

fn main() {
  office = Calendar.weekly([Opening { days: monday_to_friday, hours: Hours.parse("09:00-17:00") }])
  received = at("2027-01-04T15:30")
  pauses = [
    Pause { start: at("2027-01-05T10:00"), end: at("2027-01-05T12:00") },
    Pause { start: at("2027-01-05T14:00"), end: at("2027-01-05T14:00") },  // An instant reply.
  ]

  Console.print("due {office.add(received, 8h, pauses)}")
  for stretch in office.deadline(received, 8h, pauses).stretches { Console.print("{stretch}") }
}
```
```
due 2027-01-06T09:30
2027-01-04T15:30 to 2027-01-04T17:00
2027-01-05T09:00 to 2027-01-05T10:00
2027-01-05T12:00 to 2027-01-05T17:00
2027-01-06T09:00 to 2027-01-06T09:30
```

The answer, its stretches and any refusal are those of a calendar that's closed during the pauses.
- The working time in a pause pushes the deadline back, and closed hours in it add nothing. To count backwards, give a negative amount, and pauses move the answer earlier.
- There can be any number of pauses, in any order. Time that's in several of them counts once.
- Only paused time between the start and the deadline counts. A pause that begins just as the time runs out, or later, moves nothing.
- A pause that doesn't end after it starts counts for nothing. A log can have those when the clocks go back.
- For a ticket that's still on hold, end its pause at `LocalMoment.latest()`. That pause has no end, so work that isn't done before it is refused as `:never_opens_again`. Likewise, a pause from `earliest()` has no beginning.

A call sorts its pauses, and makes a few binary searches for each.

## The clock
A `LocalMoment` is what one local clock shows, to the microsecond. It has no time zone, and every day has 24 hours, so a shift across a change to summer time counts as the clock shows it. To get one from an instant, convert it with the `zone` package, as in `wall = my_zone.to_local(Clock.now())` and then `LocalMoment.of(wall.date, wall.time)`. Its `date()` and `time()` go the other way. Where the clocks change, a deadline can fall in the hour that's skipped or repeated, and a later instant can have an earlier reading, which makes the working time up to it negative.

## What's proved
These hold for every calendar, moment, amount and list of pauses. They're about time as the local clock shows it, and they start from what `parse` returned, since reading text is only tested.

**Working time and deadlines.** For a call with pauses, working time here means the time that's open and in no pause. With no pauses, all the open time counts.
- Working time is the count of open microseconds, and is exactly the sum of its parts, wherever the period is cut.
- For a positive amount, `add` gives the earliest moment with enough working time, and `subtract` the latest. A negative amount counts the other way, and `0s` gives back the same moment.
- They refuse exactly when there's too little working time between the moment given and `latest()`, or `earliest()` when counting back. So a calendar that never opens again refuses to add any positive amount. Work that would end at the midnight after 9999-12-31 is refused too.
- A refusal's reason is true. It's `:out_of_range` if there would be enough working time on a clock with no first or last year, and otherwise it's `:never_opens_again` or `:never_open_before`. On that clock, weekly hours go on forever, and so does a stretch or a pause that ends at `latest()` or starts at `earliest()`. Other stretches and pauses, holidays, holiday rules and special days stop at the ends of the years 0 to 9999, though a special night on the last date runs past them.
- A stretch that ends at `latest()` is open exactly when `open_from` its start is, on that clock too.
- `deadline` gives the moment or the refusal that `add` does. `add`, `subtract` and `deadline` always finish.
- Stretches are in order, never touch, and cover exactly the working time in their period. A deadline's stretches add up to its amount, whichever way it counts.
- Reordering pauses, repeating one, or adding one that doesn't end after it starts never changes a due moment, its stretches or a refusal.
- For a positive amount, pauses never make a deadline earlier.

**Calendars and holidays.**
- Each calendar is open exactly when the table under "Making a calendar" says. Hours fall at their times on their weekday or special date, and a holiday closes just its date.
- A holiday rule falls on exactly the dates that its day, move and years describe. Easter is a Sunday from 22 March to 25 April, but which one is only tested.
- A list has exactly the holidays, substitutes and half days described above. A next-free substitute is never a weekend day, or another holiday or substitute of its list.
- A rule or a list is refused exactly when it has one of the mistakes named above.
- A calendar closed by rules loses exactly the listed dates and the closed part of its half days, and nothing else changes.
- `dates` lists in order, with each date once. Whether it lists a date never depends on the rules' order, a repeated rule, or which period around that date is asked for.

**Moments and panics.**
- A moment from `LocalMoment.of` gives back its date and time. `plus` and `since` are exact, and `plus` gives none only past `earliest()` or `latest()`.
- No call into the package panics, whatever its pauses. But your own code panics if it builds a `Stretch` that doesn't end after it starts.

The proofs assume that memory doesn't run out, and take Stet's standard library at its word, as for which date and weekday a day has. The claims are in worktime.stet, local_moment.stet, hours.stet, holiday_rule.stet, holiday_list.stet and proved.stet.

## What's only tested
- Reading moments and hours, and printing moments, stretches and refusals.
- That `earliest()` and `latest()` are the very ends of the years 0 to 9999, what `monday_to_friday` and `Hours.all_day()` hold, and the `date()` and `time()` of a moment between two milliseconds.
- Which Sunday is Easter, by comparing all ten thousand years with another formula. Also the defaults of a rule and a list, which reason a mistake is given, and how that prints.
- What the examples above and the demo print. test/examples.sh runs them.
- Speed. test/speed.stet asks for near and far deadlines, on calendars with up to 521,775 holidays, 302,400 stretches a week or twenty holiday rules. It also lists single stretches that come after, or last for, thousands of years, and one after a pause that long. It fails if one takes over 40 times as long as a near deadline on plain office hours. On one machine, the slowest took about 5 times as long, and a plain `add` took under 0.2 µs. It also fails if making a calendar from twenty rules takes a second, which took about 50 ms, or if the due moments of 100,000 tickets with three pauses each do on England's calendar. Those took about 90 ms for a year's tickets, and 150 ms when they were spread over 7,900 years.
- What it costs to make a calendar. test/making.stet fails if 40,000 cancelled bookings take two seconds, 200 calendars with 25 days of leave each, made from three years of England's, take 50 MB, 1,000 unions of that with a stretch take 0.2 s, or uniting 280 people one by one takes ten seconds, where each has a weekday slot of their own and about 75 days of leave over three years. core/timeline.tests checks for drawn calendars that time that's cut away, and undone changes to weekly hours, leave nothing behind.
- The largest calendars. test/scale.stet checks their answers, and prints how long they take to make without judging that. Making all 3.65 million dates special days took up to 2 s and under 1 GB. It also asks for two deadlines with a pause on each of those dates, which took under 3 s.

As a check on the claims themselves, tests/model.tests compares drawn calendars and pauses with a slow model, in whole hours and to the microsecond, at both ends of the years 0 to 9999 and in between. tests/holiday_model.tests does the same for drawn lists of holiday rules.
