# Night Callouts and Recovery

Prices nurses' overnight calls, works out how broken sleep delays the next shift, and says whether
the clinic can still open. It's a library, with a small command that drives it.

    stet build
    tmp/main examples/night.json

That reads [this roster](examples/night.json) and prints [this report](examples/night.txt), which
begins:

    Clinic 2027-01-08 08:30 to 12:00: opens late, at 2027-01-08 09:30
      closed 2027-01-08 08:30 to 09:30, with 0 of 2 nurses
      short 2027-01-08 09:30 to 11:00, with 1 of 2 nurses

With no file, it reads standard input. It exits with 1 for a mistake in the roster, 2 for a wrong
argument or a file that can't be read, and 3 if the output was lost.

## The roster

A span is `{ "from": "2027-01-08 01:00", "to": "2027-01-08 02:00" }`, on the station's clock. A rate
is a multiple of the nurse's wage. Include the shift after each night, since rest is judged against
it, and any earlier calls whose rest or minimum is still running.

| Field | Meaning |
|-|-|
| `time_zone` | The station's zone, such as `America/Iqaluit` |
| `agreement.callout`, `.phone` | The `minimum_minutes` that such a call is paid for, and its `rate` |
| `agreement.rest.minutes` | The unbroken rest that a nurse needs before a working day |
| `agreement.rest.window_minutes` | Rest only counts within this long before the day begins |
| `agreement.rest.break_minutes` | Shifts no further apart than this are one day. Set it if lunch splits a shift (default 0) |
| `agreement.rest.phone_is_work` | If false, phone advice neither breaks rest nor earns the higher rate (default true) |
| `agreement.higher_rate` | The rate for work before required rest is complete |
| `clinic` | Spans of opening hours, each with how many nurses it `needs`, and the fewest it `opens_with` |
| `nurses` | Each has a `name`, an `hourly_wage`, and spans for `shifts`, `callouts`, `phone` and `ordered_in` |

`ordered_in` is time that a nurse is told to work in the clinic despite their rest. It ends when
they're released, and their rest then starts again. So for one who stays all day, end it with the shift.

If calls leave no long enough rest in the window, the nurse is owed a whole rest from their release,
and is protected until it ends. [NOTES.md](NOTES.md) has the finer rules, and the open questions.

## The library

`callouts.assess` takes a `roster.Roster` (src/roster.stet), whose times are minutes since 1970 in
UTC. It returns each nurse's groups of calls, return times and pay, and the clinic's shortages. It
reads no file or clock. From a module in src/:

```stet
import ./callouts
import ./roster_file

pub fn print_pay(json: [u8]) {
  outcome = callouts.assess(roster_file.read(json).roster)
  for nurse in outcome.nurses { Console.print("{nurse.name}: {nurse.pay.total}") }
}
```

## What's proved, and what's tested

These are proved for every nurse whose pay the library works out:

- No callout starts a minimum inside another callout's, and no phone call starts one inside any
  minimum. Grouping never drops or repeats a call.
- Every scheduled minute in required rest is paid, at the whole wage or else at the higher rate.
- Work during required rest gets the higher rate, which doesn't stop until the nurse is released. A
  whole rest is then required again.
- No minute is paid at both the callout rate and the phone rate.
- Each line of pay is its minutes at its rate, to the nearest cent, and the total is their sum.
- A nurse who is resting or on a callout isn't marked as being in the clinic.

These are only tested, against examples and a minute-by-minute model: which nights first make rest
required, the return times, that every call that's due a minimum gets one and is paid for it, and the
clinic's head count. Reading the roster, clock changes and the report's text are tested by examples.
Ten years of nights for twenty nurses take under a second.
