# Notes

## Open questions
SPEC.md is silent on these. Each has the answer that the package gives today.

- **Does a holiday or a special day replace the night shift that starts on it?** Only up to midnight. Each is its date, from midnight to midnight, whichever shift those hours belong to. So with `22:00-06:00` every night, a special Tuesday of `22:00-02:00` ends Monday's shift at midnight, and leaves Tuesday's running until 06:00. The alternative is to go by the day on which a shift starts, which needs a rule for whose shift an hour is once calendars are combined.
- **Is no working time at all refused by a calendar that never opens again?** No. It has passed at once, so the deadline is the start, open or not. The alternative is to refuse, as SPEC.md's last rule does if it's read alone.
- **What if the clocks change?** "One local clock" is read as a clock on which every day has 24 hours. A shift that spans a change to or from summer time counts as the clock shows it, which is an hour more or less than really passed. A deadline can fall in the hour that's skipped, and an answer just after the clocks go back can have negative working time. The alternative is a calendar with a zone.
- **What if a date is both a holiday and a special day?** The later call wins, as it does when a special night runs into a holiday. Such a night also runs into a special day with no hours in the same call. The alternative is that a holiday always wins.
- **Which reason is given if a calendar is still open as the year 9999 ends, and closes for good that night?** `:out_of_range` if its last hours would be enough, and `:never_opens_again` if they wouldn't.
- **Is a pause of no length a mistake?** Yes. A stretch has to end after it starts, and building one that doesn't panics in the caller, as for a ticket that's paused and resumed at the same reading. The alternative is to accept it and close nothing.
- **Should callers be able to save hours and deadlines?** A `LocalMoment` can be written as JSON, but `Hours`, a `Stretch` and a `Deadline` can't. A caller keeps hours as the text that it parsed, and a stretch as two moments.
- **How quickly must a calendar be made?** There's no limit. A union of 400 people's eight-hour shifts, each with 125 days of leave, takes about 20 ms. With one-minute slots that seldom overlap, it takes about a minute.

## Rules that must always hold
1. Working time between two moments is the time that the calendar is open between them, so it's exactly the sum of its parts, wherever the period is cut.
2. A deadline is the earliest moment at which enough working time has passed. Counting back gives the latest moment that leaves enough.
3. A calendar that never opens again gives a refusal, and never a wrong date or an endless search. A deadline in the years 0 to 9999 is never refused, and a refusal's reason is true of the calendar.
4. A union is open when either calendar is, an intersection when both are, and a difference when the first is and the second isn't.
5. A calendar is open in the hours that I described and no others. A holiday is closed all day, unless a later call opens it. A special day has its own hours in place of all that its date had, and its night is added to the next date.
6. The stretches of a deadline are all the open time that it consumed, in order, with nothing closed and nothing twice.
7. A deadline centuries away comes as quickly as tomorrow's, however many holidays are on the way. Listing its stretches takes time for each one, and none for the weeks or holidays between them.

## Other rules
- A date that's listed twice in one call of `with_special_days` gets the hours of both entries.
- `LocalMoment.parse` takes a T or a space before the time, and drops digits finer than a microsecond. It refuses a zone or an offset. It reads all of a leap second, 23:59:60 on June 30 or December 31, as the next midnight, so a later reading never gives an earlier moment. It refuses a second 60 at any other time, even where a zone has its leap second then.
- `Hours.parse` takes `24:00` or `24:00:00` as a closing time, and never as an opening one. It drops digits finer than a millisecond.
