# Reviews

## 2027-01-06, at 56d8d15 (after pauses)
**No bug found.**

### What I tried
All of it went through a separate program that imports the package.
- 10,000 drawn calendars, against a model written in Python: weekly hours, nights, stretches, holidays, special days, 1,000 lists of rules, and all three ways to combine. That included 118,000 deadlines, forwards and backwards, at or a microsecond from an opening, a closing or a pause's end. Their pauses overlapped, touched, were empty or ran backwards, in shuffled order. Every answer matched, and so did Easter in all ten thousand years.
- Refusals at both ends of the years 0 to 9999, with the largest amounts, and where a pause uses up a calendar's last hours.
- About 50 odd texts as moments and hours, moments through JSON, and London's clock change through `zone`.
- Speed. 100,000 paused tickets on England's calendar took 79 ms. One deadline with 300,000 pauses took under 0.3 s, whether they were sorted, reversed, equal or nested. 366 yearly rules took 0.9 s to make.

### Known gaps, for the owner to decide
README.md or NOTES.md names each of these, and the package does what they say.
1. **Overlapping pauses count once.** This is the open question in NOTES.md. In the office, eight hours from 2027-01-04T09:00, with 10:00 to 12:00 logged twice, is 2027-01-05T11:00. To the ticket's letter it would be 13:00. I'd keep it, since only 11:00 agrees with SPEC.md's "earliest moment".
2. **Uniting many calendars with separate hours is slow.** Each calendar here had 75 days of leave over three years, and they were united one by one. With a weekday slot of its own for each, 48 took 0.5 s, 100 took 3 s and 280 took 31 s. 1,000 volunteers with one random half hour a week took 6 s, and 1,000 overlapping eight-hour shifts took 41 ms.
3. **Each calendar made from England's takes its own 6 MB.** 200 staff calendars, each the England desk with that person's leave, took 1.2 GB.
4. **A desk that's open while the clocks change gets deadlines that are off by up to an hour** (already settled). Always open in London, eight hours from 2027-10-30T23:00, with a real 30-minute pause from 01:50 summer time to 01:20 winter time, is due at 07:00. Eight real hours have run by 06:30. In spring, an hour from 2027-03-28T00:30 is 01:30, which London skips.
5. **A special day doesn't shorten its own night shift** (already settled). With `22:00-06:00` every night, a special 2027-01-05 of `22:00-02:00` stays open until 06:00 on the 6th, and ends the night before at midnight.
