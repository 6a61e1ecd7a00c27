# Reviews

## 2027-01-06, at 56d8d15 (after pauses)
**No bug found.**

### What I tried
All of it went through a separate program that imports the package.
- 10,000 drawn calendars, against a model written in Python: weekly hours, nights, stretches, holidays, special days, 1,000 lists of rules, and all three ways to combine. That included 118,000 deadlines, forwards and backwards, at or a microsecond from an opening, a closing or a pause's end. Their pauses overlapped, touched, were empty or ran backwards, in shuffled order. Every answer matched, and so did Easter in all ten thousand years.
- Refusals at both ends of the years 0 to 9999, with the largest amounts, and where a pause uses up a calendar's last hours.
- About 50 odd texts as moments and hours, moments through JSON, and London's clock change through `zone`.
- Speed. 100,000 paused tickets on England's calendar took 79 ms. One deadline with 300,000 pauses took under 0.3 s, whether they were sorted, reversed, equal or nested. 366 yearly rules took 0.9 s to make.

### Known gaps, for the owner to decide
README.md or NOTES.md names each of these, and the package does what they say.
1. **Overlapping pauses count once.** This is the open question in NOTES.md. In the office, eight hours from 2027-01-04T09:00, with 10:00 to 12:00 logged twice, is 2027-01-05T11:00. To the ticket's letter it would be 13:00. I'd keep it, since only 11:00 agrees with SPEC.md's "earliest moment".
2. **Uniting many calendars with separate hours is slow.** Each calendar here had 75 days of leave over three years, and they were united one by one. With a weekday slot of its own for each, 48 took 0.5 s, 100 took 3 s and 280 took 31 s. 1,000 volunteers with one random half hour a week took 6 s, and 1,000 overlapping eight-hour shifts took 41 ms.
3. **Each calendar made from England's takes its own 6 MB.** 200 staff calendars, each the England desk with that person's leave, took 1.2 GB.
4. **A desk that's open while the clocks change gets deadlines that are off by up to an hour** (already settled). Always open in London, eight hours from 2027-10-30T23:00, with a real 30-minute pause from 01:50 summer time to 01:20 winter time, is due at 07:00. Eight real hours have run by 06:30. In spring, an hour from 2027-03-28T00:30 is 01:30, which London skips.
5. **A special day doesn't shorten its own night shift** (already settled). With `22:00-06:00` every night, a special 2027-01-05 of `22:00-02:00` stays open until 06:00 on the 6th, and ends the night before at midnight.

## 2027-01-06, at fc3bc4b (a second look)
**No bug found.** The code is the same as in the review above, so I looked where that one didn't.

### What I tried
- 1.3 million damaged texts, each read as a moment and as hours, against readers written in Python. About 37,500 were accepted. Every refusal, value and printed moment matched.
- 50,000 paused tickets built from a known answer, over Christmas in the years 1 to 9998, counted both ways. They went through a Python library that wraps the package, on eight threads with one calendar. All were right.
- Real holidays, against the official dates as I know them: England's and the US federal ones for 2020 to 2022, with moved and one-off days, and Scotland's New Year and St Andrew's Day for 2021 to 2025. Also half days after Thanksgiving and on Christmas Eve.
- A log's moments from CSV, pauses through JSON, and moments as a Map's keys.
- Shipping. `stet release` passes on the package, and on a program that imports it and has tests of its own. So does `stet test --for 4m` on the package.
- Speed. 100,000 paused deadlines with their stretches took 0.15 s, a million shifts in one call 0.2 s, 3,000 rules 2 s, and uniting 50 countries with twelve rules each 3 to 5 s.

I didn't try a JavaScript build or TOML, since I had no way to run either.

### More gaps, for the owner to decide
None of these goes against SPEC.md, README.md or NOTES.md. The office is open Monday to Friday, 09:00-17:00.
1. **A calendar gets slower with every change, even one that's undone.** Book 20 minutes of the office with `difference`, cancel it with `union`, and go on to the next half hour. The calendar always has just the office's hours, but 1,000 bookings took under 0.1 s, 10,000 took 3 to 6 s, and 40,000 took 78 to 94 s. Likewise, England's calendar cut down to 2027 by `intersection` still takes 4 to 5 ms for each `union`, no less than the whole one. The answers that I checked were right. I don't call it a bug, because NOTES.md sets no limit on making a calendar. But README.md only says that a call copies the calendar, and a booking system wouldn't expect that to include its history.
2. **Two holiday lists can lose a day off.** Close the office by one list with 25 December and another with 26 December, both with `:next_free_substitute`. Two hours from 2027-12-24T16:00 is then 2027-12-28T10:00, since both substitutes fall on the 27th. With one list it's 2027-12-29T10:00. README.md says that substitutes go by the list alone, but keeping national and company holidays in separate lists is a natural thing to do.
3. **A half day leaves the end of its night shift open.** With `22:00-06:00` every night, and a half day from 13:00 on 2026-11-27, the desk opens on the 28th from 00:00 to 06:00. That's like the settled rule for holidays.
4. **A desk that's shut for good can be refused as `:out_of_range`.** Subtract a stretch from 2027-01-04T09:00 to `latest()` from the office, and eight hours from then "reaches outside the years 0 to 9999". Subtracting `open_from` gives `:never_opens_again`, as a user would expect. Rules that close every Monday of a Mondays-only desk give `:out_of_range` too. README.md says why, and it's a refusal either way.
