# Night Callouts and Recovery

Prices nurses' overnight calls, works out how broken sleep delays the next shift, and says whether
the clinic can still open, or whom to order in so that it can. It's a library, with a small command
that drives it.

    stet build
    tmp/main examples/night.json

That reads [this roster](examples/night.json) and prints [this report](examples/night.txt), which
begins:

    Clinic 2027-01-08 08:30 to 12:00: opens late, at 2027-01-08 09:30
      closed 2027-01-08 08:30 to 09:30, with 0 of 2 nurses
      short 2027-01-08 09:30 to 11:00, with 1 of 2 nurses

With no file, it reads standard input. It exits with 1 for a mistake in the roster, 2 for a wrong
argument or a file that can't be read, and 3 if the output was lost (141 for a closed pipe).

## The roster

A span is `{ "from": "2027-01-08 01:00", "to": "2027-01-08 02:00" }`, on the station's clock. A rate
is a multiple of the nurse's wage. Include the shift after each night, since rest is judged against
it, and any earlier calls whose rest or minimum is still running.

| Field | Meaning |
|-|-|
| `time_zone` | The station's zone, such as `America/Iqaluit` |
| `agreement.callout`, `.phone` | The `minimum_minutes` that such a call is paid for, and its `rate` |
| `agreement.rest.minutes` | The unbroken rest that a nurse needs before a working day |
| `agreement.rest.window_minutes` | Rest only counts within this long before the day begins |
| `agreement.rest.break_minutes` | Shifts no further apart than this are one day. It must be less than `rest.minutes`. See below for when it's required |
| `agreement.rest.phone_is_work` | If false, phone advice neither breaks rest nor earns the higher rate (default true) |
| `agreement.higher_rate` | The rate for work before required rest is complete |
| `clinic` | Spans of opening hours, each with how many nurses it `needs`, and the fewest it `opens_with` |
| `nurses` | Each has a `name`, an `hourly_wage`, and spans for `shifts`, `callouts`, `phone`, `ordered_in` and `available` |

`ordered_in` is time that a nurse is told to work in the clinic despite their rest. It ends when
they're released, and their rest then starts again. So for one who stays all day, end it with the shift.
`available` is time off shift when they can be ordered in. By itself it earns nothing, and changes no
report.

**An order can begin a day,** if it begins off shift, with none of that nurse's shifts or orders in the
`rest.minutes` before it. Their rest is measured as it is before a shift. If it's too little, they get
the higher rate from the order's start until they're released, and a whole rest is then required.
Calls before the order earn no higher rate because of it. The report shows
`Worked before rest was complete`, and no `Shift` line. **An order that comes sooner after a shift or
another order isn't judged this way,** however little the nurse has slept.

An extra order can lower a nurse's pay, since rest is judged when their day begins. On a day off, Ann
is called out from 06:00 to 07:00 and ordered in from 13:00 to 17:00, which gets the higher rate. If
she's also ordered in from 08:30 to 09:00, her day begins then, rested, and her total falls from
840.00 to 720.00.

**A callout can have its own minimum,** such as six hours for a medevac:

```json
{ "from": "2027-01-07 22:00", "to": "2027-01-08 00:30", "minimum_minutes": 360 }
```

That takes the place of the agreement's, and may be longer or shorter. It's a whole number, and with 0
the report says `No minimum`. Left out or `null`, it's the agreement's. Only a callout can have one,
and it never changes rest, staffing or whom a plan orders in.

It only counts if the callout starts a minimum, and [NOTES.md](NOTES.md) says which callouts do.

**No two nurses can have the same name.** Names match whatever their case, whitespace at either end, or
how an accent was typed. Curly apostrophes (‘ and ’) match the straight one, and any run of whitespace
inside a name matches one space. **Other look-alikes count as different nurses,** such as `O'Neil` and
`O´Neil`. Names are printed as the roster gives them.

**A short gap needs `break_minutes`.** A gap between a nurse's shifts that's shorter than
`agreement.rest.minutes` could be lunch or a short night. So a roster that has one is refused, with or
without calls, unless it gives `break_minutes`. Write 60 for an hour's lunch, or 0 if every gap is a
night. `null` counts as left out. Shifts that touch or overlap leave no gap.

**Clinic spans can't overlap,** since one nurse would be counted in both. They may touch, and be in
any order. Write busier hours as a span of their own. This is a day from 08:30 to 17:00, with a
vaccination clinic from 09:00 to 11:00 that needs a second nurse:

```json
"clinic": [
  { "from": "2027-01-08 08:30", "to": "2027-01-08 09:00", "needs": 1, "opens_with": 1 },
  { "from": "2027-01-08 09:00", "to": "2027-01-08 11:00", "needs": 2, "opens_with": 1 },
  { "from": "2027-01-08 11:00", "to": "2027-01-08 17:00", "needs": 1, "opens_with": 1 }
]
```

If calls leave no long enough rest in the window, the nurse is owed a whole rest from their release,
and is protected until it ends. [NOTES.md](NOTES.md) has the finer rules.

## Whom to order in

It's 07:00, both nurses were called out in the night, and the clinic can't open until 11:00:

    tmp/main examples/morning.json --cover "2027-01-08 07:00"

That prints a plan, and then [the usual report](examples/morning.txt) with its orders added:

    Cover from 2027-01-08 07:00
      order in Siasi 2027-01-08 08:30 to 12:00, longest rest 5h30
      closed 2h30 before, 0h00 after
      short 1h00 before, 8h30 after
      extra cost 210.00

Siasi opens the clinic, and stays until Marc is back at noon. Her rest then starts again, so the day
is short, but never closed. To follow the plan, add its orders to `ordered_in`.

| Option | Meaning |
|-|-|
| `--cover TIME` | Plans every clinic minute from then on. The time is written as in the roster |
| `--full` | Aims for each span's `needs`, and not just its `opens_with` |
| `--spare NAME` | Keeps a nurse out of the plan. Names match as in the roster. It may be repeated |

A bad time, an unknown name, or `--full` or `--spare` without `--cover` exits with 2.

Minutes are settled in time order, so an order that restarts a rest can lead to more, that day or the
next. When a minute is below the aim, the plan picks from the nurses who are scheduled or `available`,
and aren't spared, on a callout or already counted. It orders in as many as are missing, or all if
there are too few, but nobody if the clinic would still be closed. It prefers, in turn:

1. The nurse who was ordered in most recently, unless that order ended `rest.minutes` ago or more.
2. The longest unbroken rest in the `window_minutes` before that minute. Shift hours lost to rest
   count as rest here.
3. The lower wage.
4. The earlier place in the roster.

**The plan follows these preferences, and doesn't seek the lowest cost.**

`closed` and `short` add up the minutes that the report marks so, from the given time on, without and
with the orders. The extra cost is the rise in the nurses' totals, less the ordinary wages for shift
minutes that now get rest pay or the higher rate, since those were owed anyway. A saving has a minus
sign.

## The library

`callouts.assess` takes a `roster.Roster` (src/roster.stet), whose times are minutes since 1970 in
UTC. It returns each nurse's groups of calls, return times and pay, and the clinic's shortages. It
reads no file or clock. It refuses the same gaps and overlaps as the command, by failing with a
`roster.Problem`. From a module in src/:

```stet
import ./callouts
import ./roster_file

pub fn print_pay(json: [u8]) {
  outcome = callouts.assess(roster_file.read(json).roster)
  for nurse in outcome.nurses { Console.print("{nurse.name}: {nurse.pay.total}") }
}
```

A nurse's `callouts` are `roster.Callout { span }`, or `roster.Callout { span, minimum_minutes: 360 }`
for one with its own minimum. The other lists hold plain spans.

`cover.plan(roster, orders.Request { from, aim: :full, spared: ["Marc"] })` returns the orders, the
closed and short minutes, the extra cost and the outcome with the orders added. It fails as `assess`
does, or with an `orders.UnknownNurse`.

## What's proved, and what's tested

These are proved of every answer from `callouts.assess`, in terms of the roster that it was given. The
exact statements start at `assess` and in [src/promises.stet](src/promises.stet).

- **Minimums.** No callout starts a minimum inside another callout's, and no phone call starts one
  inside any. A call starts a whole minimum, its own or else the agreement's, unless it takes the
  nurse from work, or comes under an earlier call or minimum as NOTES.md says. Callouts that begin
  together share the longest. No call is dropped or listed twice.
- **A call that takes a nurse from work starts no minimum.** That's one whose first minute is ordered
  in, or on shift and not protected, and one that begins just as an order ends, unless the nurse
  goes off shift then too.
- **Call pay.** Every minute of a minimum, and of a call outside a shift or in required rest, is paid
  at the agreement's rate for that kind of call or a better one. Time ordered in is paid like a
  callout with no minimum. No other minute gets call pay, and none gets both the callout rate and
  the phone rate.
- **Rest.** A whole rest is required when a nurse who hasn't had one is released too late to have it
  before the working day, or is released from a day that began with an order after too little rest.
  It starts again after any work that interrupts it, and is required at no other time. After a night
  with calls, nobody is expected on shift before they've had enough unbroken rest. They can still be
  ordered in.
- **Return times.** Each working day is listed with the longest rest in its window, since the last
  scheduled shift. A return time is the first minute that isn't protected, and comes straight after
  a whole unbroken rest. If `break_minutes` is left out, a day only begins after enough time off shift
  for a whole rest, so lunch is never taken for a night.
- **Rest pay.** Every scheduled minute in required rest is paid, at the whole wage or else at the
  higher rate. No other minute gets rest pay.
- **The higher rate** starts when a nurse works during required rest, works on into a shift after
  too short a night, or begins a day with an order after one. It lasts until they're released. No
  other minute gets it.
- **Amounts.** Each line of pay is its minutes at the nurse's wage and that line's rate, to the
  nearest cent, and the total is their sum.
- **The clinic.** Its head count is the nurses who are ordered in, or on shift and not protected,
  leaving out any on a callout. Every short minute is listed with that count, and no other minute
  is. It opens at the first minute with enough nurses, and is marked closed whenever it has too few.
  No minute is in two spans, so no nurse is counted in two at once.
- **Refusals.** A roster is refused if its higher rate is too low, a name is repeated, clinic spans
  overlap, a gap between shifts is shorter than a rest and `break_minutes` is left out, or its times,
  with room for rest and minimums, go outside the years 1 to 9998. `assess` refuses no other roster,
  as long as wages are at most 1,000,000 an hour and rates at most 100. The command also refuses
  mistakes in the file, such as a bad time or an unknown field.

In the rules on rest and the higher rate:

- Calls and work mean callouts, time ordered in and, unless `phone_is_work` is false, phone advice.
- A night is only judged if a shift in the roster follows it, or an order that begins a day.
- Time that the roster leaves empty counts as rest. So include the shift before each night too, or a
  tired nurse may be shown as rested.

Three more rules compare a nurse's answers, and are proved in [src/comparisons.stet](src/comparisons.stet):

- Callouts' own minimums don't change the nurse's rest, return times or minutes in the clinic.
- The same callouts in any order give the same pay, on every line.
- Judging rest before an order changes no return time, nor which minutes on shift are protected. So
  it changes no head count.

For `cover.plan`:

- **Checked on every call.** A plan never closes the clinic in a minute when it would have been open.
  It orders nobody in for a minute when the clinic stays closed, or would meet its aim without them.
  It's proved that no plan is returned unless it meets both. One that didn't would stop the program,
  and it's only tested that this doesn't happen.
- **Proved.** The outcome under a plan is what `assess` gives for the roster with those orders added to
  `ordered_in`, and nothing else changed.
- **Partly proved.** A plan takes as many nurses as are missing, in order of preference. It's proved
  that when it picks from a list of nurses, it passes nobody over for one who is less preferred.
  That it takes enough different nurses is only tested. So is making that list, with each nurse's
  rest and last order, and deciding when to pick again.

The proofs stop at `assess` and `cover.plan`, and they take the reading of the spec that NOTES.md
gives. These are only tested:

- That a plan has all the orders that it should, and none for a nurse who is spared or neither
  scheduled nor available. So are its hours, its extra cost and its text.
- That neither minimums nor judging rest before an order change whom a plan orders in.
- Reading the JSON, times on the station's clock, the report's text, the reason given for a refusal,
  and the exit codes. [A second example](examples/two-days.json) crosses a clock change.
- That `assess` and `cover.plan` don't crash. Arithmetic and indexes that aren't proved safe are
  checked at run time, so a slip there would stop the program, and not give a wrong amount.
- That the calendar's limits, which the proofs take from the code, are the years 1 and 9998.
- Which spellings count as the same name. The proofs take that from `roster.name_key`.
- That a shortage is listed as one stretch when one nurse takes over from another.

The whole library is also compared with a minute-by-minute model on 3,000 rosters, with varied wages,
rates and minimums. Every line of the report is compared with a second model on 200 long rosters, and
checked on ten years of nights for twenty nurses, which take under a second.

Plans are compared with a third model on 5,000 rosters. Ten years of broken nights for twenty nurses
are planned in a second or two, and entering those orders as printed gives the same report.
