# worktime
A Stet package for working time. Describe weekly hours, holidays and special days, combine calendars, and ask when eight working hours will have passed.

Add it to your program with `stet add PATH/TO/worktime local/worktime`.

```stet
import time { Date }
import local/worktime { Calendar, Hours, LocalMoment, Opening, monday_to_friday }

fn main() {
  new_year = Date.of(2027, 1, 1) else panic("not a date")
  office = Calendar.weekly([Opening { days: monday_to_friday, hours: Hours.parse("09:00-17:00") }])
  desk = office.with_holidays([new_year])

  received = LocalMoment.parse("2026-12-31T15:30") else panic("not a moment")
  deadline = desk.deadline(received, 8h)
  Console.print("due {deadline.due}")
  for stretch in deadline.stretches { Console.print("{stretch}") }
}
```
```
due 2027-01-04T15:30
2026-12-31T15:30 to 2026-12-31T17:00
2027-01-04T09:00 to 2027-01-04T15:30
```

demo/main.stet goes on to special days, the hours that two teams share, and a refusal. Build it with `stet build demo/main.stet -o tmp/demo`.

## Making a calendar
Each call returns a new calendar, and any calendars can be combined.

| Call | When it's open |
|-|-|
| `Calendar.weekly(openings)` | In the same hours every week. |
| `Calendar.always_open()`, `never_open()` | Always, or never. |
| `Calendar.open_during(stretches)` | Only in those stretches. Subtract it to pause a ticket. |
| `Calendar.open_from(moment)` | From then on. Use it to change or end weekly hours for good. |
| `a.with_holidays(dates)` | As `a`, but closed on those dates, from midnight to midnight. |
| `a.with_special_days(days)` | As `a`, but those dates have their own hours in place of `a`'s. |
| `a.union(b)` | When either is. |
| `a.intersection(b)` | When both are. |
| `a.difference(b)` | When `a` is and `b` isn't. |

Hours come from `Hours.parse("09:00-17:00")` or `Hours.of(opens, closes)`. They include their opening and not their closing. `22:00-06:00` runs into the next day, and `00:00-24:00` is a whole day. Equal times are refused, since they could mean all day or closed.

## Asking it
| Call | What it returns |
|-|-|
| `is_open(moment)` | Whether it's open. |
| `working_time(from, to)` | The open time between them, which is negative if `to` is earlier. |
| `add(start, amount)` | The earliest moment by which that much working time has passed. Eight hours from 09:00 is 17:00, and not the next morning. |
| `subtract(end, amount)` | The latest moment that leaves that much working time before `end`. |
| `deadline(start, amount)` | What `add` does, with the open stretches that it consumed. |
| `open_stretches(from, to)` | The open stretches in a period. |

An amount of `0s` gives back the same moment, and a negative one counts the other way. If there's no such moment, the call fails with a `Refusal`: `:never_opens_again` if the calendar closes for good too soon, `:never_open_before` for the same when counting back, or `:out_of_range` if the calendar has the time but the answer is outside the years 0 to 9999.

The first four calls skip whole weeks at once, and find holidays by binary search. The last two take time and memory for each stretch. Making a calendar copies the one that it starts from, so pass many holidays in one call.

## The clock
A `LocalMoment` is what one local clock shows, to the microsecond. It has no time zone, and every day has 24 hours, so a shift across a change to summer time counts as the clock shows it. To get one from an instant, convert it with the `zone` package, as in `wall = my_zone.to_local(Clock.now())` and then `LocalMoment.of(wall.date, wall.time)`. Its `date()` and `time()` go the other way.

## What's proved
These hold for every calendar and every moment. The claims are in worktime.stet and proved.stet.
- Working time is the count of open microseconds, and is exactly the sum of its parts, wherever the period is cut.
- For a positive amount, `add` gives the earliest moment with enough working time, and `subtract` the latest.
- Both always finish. They refuse exactly when the years 0 to 9999 hold too little working time in that direction, so a calendar that never opens again refuses any positive amount.
- Each calendar in the first table is open exactly when the table says, given where its dates and weekdays fall on the clock.
- Stretches are in order, never touch, and cover exactly the open time in their period. A deadline's add up to its amount.
- No call into the package panics. Building a `Stretch` that doesn't end after it starts does, in the caller.

## What's only tested
- Placing dates and weekdays on the clock, and reading and printing moments and hours.
- Which of the three reasons a refusal gives. tests/model.tests compares those, and the rest of the arithmetic, with a model that walks the clock an hour at a time.
- Speed. test/scale.stet runs the largest cases. On one machine, `add` took under 0.2 µs whether the deadline was a week or 500,000 weeks away, and making all 3.65 million dates special days took 2 s and under 1 GB.
