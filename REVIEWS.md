# Reviews

## 2027-01-08, at fff0a0f

### What was tried

- 12,000 random rosters through the command, 8,000 of them with `--cover`, against a new
  minute-by-minute model. They had many ties and own minimums, and crossed clock changes in Iqaluit,
  Nuuk (at midnight), St. John's and Troll. Every line agreed. The model reads the rules as the code
  does, so it shares the bug below.
- Odd times, numbers, names and options, and files that were cut short, doubled, in UTF-16 or the
  program's own output.
- README.md's library calls, and plans from the least and greatest times.
- Ten years of twenty nurses with three callouts a day, 1,000 nurses for a week, and 300,000
  callouts in one day. Each took under 3 seconds, with or without `--cover`.

### Bug: under a plan, a callout in the middle of a day's work is paid a minimum

Run this with `--cover "2027-01-08 07:00"`:

```json
{
  "time_zone": "America/Iqaluit",
  "agreement": {
    "callout": { "minimum_minutes": 240, "rate": 1.5 },
    "phone": { "minimum_minutes": 30, "rate": 1 },
    "rest": { "minutes": 480, "window_minutes": 660 },
    "higher_rate": 2
  },
  "clinic": [{ "from": "2027-01-08 08:30", "to": "2027-01-08 17:00", "needs": 1, "opens_with": 1 }],
  "nurses": [{
    "name": "Ann",
    "hourly_wage": 60,
    "shifts": [{ "from": "2027-01-08 08:30", "to": "2027-01-08 17:00" }],
    "callouts": [
      { "from": "2027-01-08 02:00", "to": "2027-01-08 03:00" },
      { "from": "2027-01-08 13:00", "to": "2027-01-08 13:30" }
    ]
  }]
}
```

**The right answer** is `No minimum` for the 13:00 callout, a total of 1380.00 and an extra cost of
510.00. NOTES.md says that a call that begins while the nurse is at work starts no minimum. Ann is in
her shift, and goes straight from the clinic to the callout and back. The report itself shows her
working from 08:30 to 17:00 with no release. The same callout gets `No minimum` without `--cover`,
and also with one `ordered_in` from 08:30 to 17:00, which is the same work and comes to 1380.00.

**The program** orders her in from 08:30 to 13:00 and from 13:30 to 17:00, and prints
`Minimum for callout 2027-01-08 13:00 to 17:00`. Her total is 1740.00 and the extra cost is 870.00,
both 360.00 too much. Entering those two orders by hand gives the same total.

### For the owner to decide

These follow the written rules, but could hurt. They use the agreement, wage and shift above.

1. **A nurse on a day off gets no rest or higher rate.** Ann has no shift, is `available`, and is
   called out from 21:00 to 08:00. The plan orders her in from 08:30 to 17:00 at the callout rate,
   765.00, where the higher rate would be 1020.00. The only sign is `longest rest 0h30`.
2. **Leaving out yesterday's shift can show a tired nurse as rested.** README.md's "The roster" asks
   only for the shift after each night. With a callout from 06:00 to 07:00, Ann is `rested`. Add her
   shift that ended at 23:00, and she's protected until 15:00 and owed 390.00 more. With a 24-hour
   window and no earlier shift, even a callout from 22:00 to 08:00 leaves her `rested`.
3. **An extra callout can cut a night's pay** (open questions 1 and 2 in NOTES.md). A medevac from
   20:50 to 22:00 with a six-hour minimum pays 540.00. Add a callout from 20:00 to 20:10 with a
   one-hour minimum, and the two pay 180.00. If that one runs from 19:30 to 20:50, they pay 225.00.
4. **One minute at the end of a shift decides a whole minimum.** A six-hour medevac that ends at
   18:00 pays 540.00 if it begins at 17:00, and 90.00 if it begins at 16:59.
5. **A nurse can be listed twice under names that look the same,** and then counts as two in the
   clinic: `O'Neil` and `O’Neil`, or `Mary Ann` with a no-break space or two spaces.

`--cover --full` panics if a span `needs` more than 2^56 nurses. No real roster does, so it isn't
counted as a bug.
