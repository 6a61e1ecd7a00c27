# Notes

## Open questions
SPEC.md is silent on these. Each has the answer that the package gives today.

- **Does a holiday or a special day replace the night shift that starts on it?** Only up to midnight. Each is its date, from midnight to midnight, whichever shift those hours belong to. So with `22:00-06:00` every night, a special Tuesday of `22:00-02:00` ends Monday's shift at midnight, and leaves Tuesday's running until 06:00. The alternative is to go by the day on which a shift starts, which needs a rule for whose shift an hour is once calendars are combined.
- **Is no working time at all refused by a calendar that never opens again?** No. It has passed at once, so the deadline is the start, open or not.
- **What if the clocks change?** "One local clock" is read as a clock on which every day has 24 hours. A shift that spans a change to or from summer time counts as the clock shows it, which is an hour more or less than really passed.
- **What if a date is both a holiday and a special day?** The later call wins, as it does when a special night runs into a holiday. Such a night also runs into a special day with no hours in the same call. The alternative is that a holiday always wins.
- **Which reason is given if a calendar is still open as the year 9999 ends, and closes for good that night?** `:out_of_range` if its last hours would be enough, and `:never_opens_again` if they wouldn't.

## Rules that must always hold
1. Working time between two moments is the time that the calendar is open between them, so it's exactly the sum of its parts, wherever the period is cut.
2. A deadline is the earliest moment at which enough working time has passed. Counting back gives the latest moment that leaves enough.
3. A calendar that never opens again gives a refusal, and never a wrong date or an endless search. A deadline that exists is never refused, and a refusal's reason is true of the calendar.
4. A union is open when either calendar is, an intersection when both are, and a difference when the first is and the second isn't.
5. A calendar is open in the hours that I described and no others. A holiday is closed all day, unless a later call opens it. A special day has its own hours in place of all that its date had, and its night is added to the next date.
6. The stretches of a deadline are all the open time that it consumed, in order, with nothing closed and nothing twice.
7. A deadline centuries away comes as quickly as tomorrow's, however many holidays are on the way.

## Other rules
- A date that's listed twice in one call of `with_special_days` gets the hours of both entries.
- A stretch has to end after it starts. Building one that doesn't is the caller's mistake, and panics.
- `LocalMoment.parse` takes a T or a space before the time, and drops digits finer than a microsecond. It refuses a zone or an offset. It reads all of a leap second, 23:59:60 on June 30 or December 31, as the next midnight, so a later reading never gives an earlier moment. It refuses a second 60 at any other time, even where a zone has its leap second then.
- `Hours.parse` takes `24:00` or `24:00:00` as a closing time, and never as an opening one.
