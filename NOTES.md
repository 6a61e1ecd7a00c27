# Notes

## Open questions
None.

## Rules that must always hold
1. Working time between two moments is the time that the calendar is open between them, so it's exactly the sum of its parts, wherever the period is cut.
2. A deadline is the earliest moment at which enough working time has passed. Counting back gives the latest moment that leaves enough.
3. A ticket's working time is all of its calendar's open time that's in none of its pauses, whatever their order.
4. A calendar that never opens again gives a refusal, and never a wrong date or an endless search. A deadline in the years 0 to 9999 is never refused, and a refusal's reason is true of the calendar.
5. The stretches of a deadline are all the open time that it consumed, in order, with nothing closed, nothing paused and nothing twice.
6. A deadline centuries away comes as quickly as tomorrow's, however many holidays or holiday rules are on the way. Listing its stretches takes time for each one, and none for the weeks or holidays between them, paused or not.
7. A union is open when either calendar is, an intersection when both are, and a difference when the first is and the second isn't.
8. A calendar is open in the hours that its caller described and no others. A holiday is closed all day, and a list of rules closes exactly its listed dates and the closed part of its half days. A special day has its own hours in place of all that its date had, and its night is added to the next date. Where two calls disagree, the later one wins.
9. Whether a date is a holiday never depends on the rules' order, a repeated rule, or the period that's listed.
10. A next-free substitute is a day off of its own: never a weekend day, or another holiday or substitute of its list.
11. A stretch that ends at the latest moment makes the same calendar as one that's open from its start.

## Other rules
Neither SPEC.md nor README.md gives these.

**Special days**
- A date that's listed twice in one call of `with_special_days` gets the hours of both entries.
- A special night runs into the next date even if the same call makes that a special day with no hours.

**Holiday rules**
- A substitute that would land outside the years 0 to 9999 is dropped, and no other day takes its place.
- A half day from 00:00 closes its whole date, and is still only a half day.
- If a date has several half days, it closes at the earliest.
- A list's weekend closes nothing itself. It may have no days, and then nothing gets a substitute.
- A rule that gives no date, such as 29 February in 2027 alone, is accepted. So is a skipped year outside the rule's own years, if it's from 0 to 9999.

**Text and JSON**
- `LocalMoment.parse` takes a T or a space before the time, and drops digits finer than a microsecond. It refuses a zone or an offset.
- `LocalMoment.parse` reads all of a leap second, 23:59:60 on June 30 or December 31, as the next midnight, so a later reading never gives an earlier moment. It refuses a second 60 at any other time, even where a zone has its leap second then.
- `Hours.parse` takes `24:00` or `24:00:00` as a closing time, and never as an opening one. It drops digits finer than a millisecond.
- A `LocalMoment` can be written as JSON, but `Hours`, a `Stretch` and a `Deadline` can't. A caller keeps hours as the text that it parsed, and a stretch as two moments.
