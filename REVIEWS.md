# Reviews

## 2027-01-08, at fff0a0f

### What was tried

- 12,000 random rosters through the command, 8,000 of them with `--cover`, against a new
  minute-by-minute model. They had many ties and own minimums, and crossed clock changes in Iqaluit,
  Nuuk (at midnight), St. John's and Troll. Every line agreed. The model reads the rules as the code
  does, so it shares the bug below.
- Odd times, numbers, names and options, and files that were cut short, doubled, in UTF-16 or the
  program's own output.
- README.md's library calls, and plans from the least and greatest times.
- Ten years of twenty nurses with three callouts a day, 1,000 nurses for a week, and 300,000
  callouts in one day. Each took under 3 seconds, with or without `--cover`.

### Bug: under a plan, a callout in the middle of a day's work is paid a minimum

Run this with `--cover "2027-01-08 07:00"`:

```json
{
  "time_zone": "America/Iqaluit",
  "agreement": {
    "callout": { "minimum_minutes": 240, "rate": 1.5 },
    "phone": { "minimum_minutes": 30, "rate": 1 },
    "rest": { "minutes": 480, "window_minutes": 660 },
    "higher_rate": 2
  },
  "clinic": [{ "from": "2027-01-08 08:30", "to": "2027-01-08 17:00", "needs": 1, "opens_with": 1 }],
  "nurses": [{
    "name": "Ann",
    "hourly_wage": 60,
    "shifts": [{ "from": "2027-01-08 08:30", "to": "2027-01-08 17:00" }],
    "callouts": [
      { "from": "2027-01-08 02:00", "to": "2027-01-08 03:00" },
      { "from": "2027-01-08 13:00", "to": "2027-01-08 13:30" }
    ]
  }]
}
```

**The right answer** is `No minimum` for the 13:00 callout, a total of 1380.00 and an extra cost of
510.00. NOTES.md says that a call that begins while the nurse is at work starts no minimum. Ann is in
her shift, and goes straight from the clinic to the callout and back. The report itself shows her
working from 08:30 to 17:00 with no release. The same callout gets `No minimum` without `--cover`,
and also with one `ordered_in` from 08:30 to 17:00, which is the same work and comes to 1380.00.

**The program** orders her in from 08:30 to 13:00 and from 13:30 to 17:00, and prints
`Minimum for callout 2027-01-08 13:00 to 17:00`. Her total is 1740.00 and the extra cost is 870.00,
both 360.00 too much. Entering those two orders by hand gives the same total.

### For the owner to decide

These follow the written rules, but could hurt. They use the agreement, wage and shift above.

1. **A nurse on a day off gets no rest or higher rate.** Ann has no shift, is `available`, and is
   called out from 21:00 to 08:00. The plan orders her in from 08:30 to 17:00 at the callout rate,
   765.00, where the higher rate would be 1020.00. The only sign is `longest rest 0h30`.
2. **Leaving out yesterday's shift can show a tired nurse as rested.** README.md's "The roster" asks
   only for the shift after each night. With a callout from 06:00 to 07:00, Ann is `rested`. Add her
   shift that ended at 23:00, and she's protected until 15:00 and owed 390.00 more. With a 24-hour
   window and no earlier shift, even a callout from 22:00 to 08:00 leaves her `rested`.
3. **An extra callout can cut a night's pay** (open questions 1 and 2 in NOTES.md). A medevac from
   20:50 to 22:00 with a six-hour minimum pays 540.00. Add a callout from 20:00 to 20:10 with a
   one-hour minimum, and the two pay 180.00. If that one runs from 19:30 to 20:50, they pay 225.00.
4. **One minute at the end of a shift decides a whole minimum.** A six-hour medevac that ends at
   18:00 pays 540.00 if it begins at 17:00, and 90.00 if it begins at 16:59.
5. **A nurse can be listed twice under names that look the same,** and then counts as two in the
   clinic: `O'Neil` and `O’Neil`, or `Mary Ann` with a no-break space or two spaces.

`--cover --full` panics if a span `needs` more than 2^56 nurses. No real roster does, so it isn't
counted as a bug.

## 2027-01-08, a second review, at ec03476

**No new bug was found.** The one above isn't fixed, and it also overpays a rested nurse on a day off.
Ann has no shift, is `available` from 08:30 to 17:00, and has a callout from 16:00 to 16:30. The plan
pays her 1035.00, where one order for the whole day pays 765.00.

### What was tried

- 5,000 random rosters, comparing the command with itself, so that no model could share its reading.
  They had odd agreements, such as a one-minute rest or a phone rate above the callout rate. Listing
  every span twice, cutting spans in two, or reversing the nurses without `--cover` changed no pay,
  rest or staffing. Planning again after following a plan, or part of one, gave just the orders that
  were left. The extra cost matched the rise in the whole wage bill, to half a cent a nurse.
- About 600 time zones in 2024, 2027, 2040 and 2100, shown and read back at each clock change, against
  Python's. They agreed, except for Yellowknife, Inuvik, Edmonton, Vancouver, Winnipeg, Havana,
  Chisinau, Casablanca, El Aaiun and their aliases. That's probably because the program's zone data
  is newer (2026f against 2025b), but there was no second copy to confirm it.
- Repeated JSON fields, numbers as text or with exponents, `24:00`, week dates, zone tags, a byte-order
  mark, a link, a slow pipe, closed input and output, and names with commas or in syllabics.
- Ten years of twenty nurses with one clinic span, with 87,600 hourly ones, with a ten-year window and
  with a year's rest, and a year of 200 nurses. The slowest plan took under 6 seconds.

### For the owner to decide

These follow the written rules, but could hurt. They use the agreement, wage, shift, clinic and
`--cover` time of the first review's bug, unless they say otherwise.

1. **A plan can keep one nurse at work for days while another is rested.** The clinic is open from
   Friday 08:30 to Monday 17:00. Ann and Bea both have Friday's and Monday's shifts, and are
   `available` in between. The plan orders Ann in for all 63h30, so she works 72 hours straight, with
   no higher rate or warning. Bea is never asked, since whoever is already in is always preferred.
2. **`break_minutes` can hide a sleepless night.** Set it to 360, as a split shift would need. Ann
   also has a shift from 18:00 to 02:30, and a callout from 03:00 to 08:00. She's expected at 08:30, the
   clinic is `fully staffed`, and that shift gets no line in the report. With 60, she's protected until
   16:00 and owed 450.00 more.
3. **A lunch just over `break_minutes` is a night.** With 60, lunch from 12:00 to 13:15, and phone
   advice from 12:20 to 12:25, Ann is protected until 20:25 and the clinic is closed all afternoon.
4. **An unbroken night pays less than one with a pause.** A callout from 00:00 to 08:00 comes to
   1170.00. With a pause from 00:45 to 01:00 it's 1380.00, since the higher rate waits for a release.
5. **A callout can start a minimum while an unreleased nurse is on the phone.** After a callout from
   02:00 to 03:00, Ann is ordered in from 08:30 to 08:55, gives advice from 08:50 to 09:05, and is
   called out from 09:00 to 10:00. She's shown working from 08:30 to 10:00, yet gets a new minimum of
   360.00. This is close to the bug above, so it's worth settling before that's fixed.
6. **A slip in a date gets no warning.** A callout from `2026-01-08 02:00` to `2027-01-08 03:00` comes
   to 788640.00. A `--cover` time after the last clinic span gives `no orders` and `closed 0h00`.

The times `02:00:60` and `02:00:00.000000001` are read as 02:01 and 02:00, though NOTES.md refuses a
time that isn't a whole minute. No real roster has them, so it isn't counted as a bug.
