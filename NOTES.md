# Notes

## Open questions
None.

## Rules that must always hold
1. Working time between two moments is the time that the calendar is open between them, so it's exactly the sum of its parts, wherever the period is cut.
2. A deadline is the earliest moment at which enough working time has passed. Counting back gives the latest moment that leaves enough. Time in a ticket's pauses isn't working time for its deadline.
3. A calendar that never opens again gives a refusal, and never a wrong date or an endless search. A deadline in the years 0 to 9999 is never refused, and a refusal's reason is true of the calendar.
4. A union is open when either calendar is, an intersection when both are, and a difference when the first is and the second isn't.
5. A calendar is open in the hours that I described and no others. A holiday is closed all day, unless a later call opens it. A special day has its own hours in place of all that its date had, and its night is added to the next date.
6. The stretches of a deadline are all the open time that it consumed, in order, with nothing closed, nothing paused and nothing twice.
7. A deadline centuries away comes as quickly as tomorrow's, however many holidays are on the way. Listing its stretches takes time for each one, and none for the weeks or holidays between them, paused or not.
8. A calendar closed by rules loses exactly the listed dates and the closed part of its half days, and nothing else changes.
9. Whether a date is a holiday never depends on the rules' order, a repeated rule, or the period that I list.
10. A next-free substitute is a day off of its own: never a weekend day, or another holiday or substitute of its list.
11. With no pauses, every answer is the calendar's own, as it was before there were pauses.
12. The order in which pauses are given never changes an answer.
13. A stretch that ends at the latest moment makes the same calendar as one that's open from its start.

## Other rules
The owner has settled these, on which SPEC.md is silent.
- A holiday or a special day is its date, from midnight to midnight, whichever shift those hours belong to. So with `22:00-06:00` every night, a special Tuesday of `22:00-02:00` ends Monday's shift at midnight, and leaves Tuesday's running until 06:00.
- No working time at all has passed at once, so its deadline is the start, even on a calendar that never opens again.
- Every day has 24 hours, and a calendar has no zone. A shift that spans a change to or from summer time counts as the clock shows it. A deadline can fall in the hour that's skipped, and an answer just after the clocks go back can have negative working time.
- If a date is both a holiday and a special day, the later call wins, as it does when a special night runs into a holiday. Such a night also runs into a special day with no hours in the same call.
- If a calendar is still open as the year 9999 ends, and closes for good that night, the reason is `:out_of_range` if its last hours would be enough, and `:never_opens_again` if they wouldn't.
- A pause that doesn't end after it starts counts for nothing, and never panics. A stretch still has to end after it starts, and building one that doesn't panics in the caller.
- A `LocalMoment` can be written as JSON, but `Hours`, a `Stretch` and a `Deadline` can't. A caller keeps hours as the text that it parsed, and a stretch as two moments.
- Substitutes go by their own list alone, so two lists can put theirs on the same day.
- A half day goes by its date, and leaves the hours after midnight open.
- Paused time counts once, and only between the start and the deadline.

Making a calendar has these limits.
- A change that's undone leaves no cost behind. Booking and cancelling 40,000 stretches of office hours takes under two seconds.
- Holidays in years that have been cut away cost nothing. With England's calendar cut down to three years, 200 calendars with 25 days of leave each take under 50 MB, and 1,000 unions with a stretch take under 0.2 s.
- Uniting 280 people one by one takes under ten seconds, where each has a weekday slot of their own and about 75 days of leave over three years.

README.md says what holiday rules mean. It leaves out these:
- Making a calendar from twenty rules takes under a second, and its deadlines are as quick as any.
- A substitute that would land outside the years 0 to 9999 is dropped, and no other day takes its place.
- A half day from 00:00 closes its whole date, and is still only a half day: it isn't listed, and counts as free. If a date has several half days, it closes at the earliest.
- A list's weekend may have no days, and then nothing gets a substitute. It closes nothing itself.
- A rule that gives no date, such as 29 February in 2027 alone, is accepted. So is a skipped year outside the rule's own years, if it's from 0 to 9999.

The rest:
- On England's calendar, the due moments of 100,000 tickets with three pauses each take under a second in all.
- A date that's listed twice in one call of `with_special_days` gets the hours of both entries.
- `LocalMoment.parse` takes a T or a space before the time, and drops digits finer than a microsecond. It refuses a zone or an offset. It reads all of a leap second, 23:59:60 on June 30 or December 31, as the next midnight, so a later reading never gives an earlier moment. It refuses a second 60 at any other time, even where a zone has its leap second then.
- `Hours.parse` takes `24:00` or `24:00:00` as a closing time, and never as an opening one. It drops digits finer than a millisecond.
