# Night Callouts and Recovery

At an Arctic nursing station, the same few nurses run the clinic by day and answer emergencies by
night. This program is for the nurse in charge. It reads a roster of shifts and calls, and reports
what each nurse is owed, when each can return after a broken night, and when the clinic will be
short. It can also plan whom to order in so that the clinic opens. It's a library, with a small
command that drives it.

## An ordinary night

Ann works from 08:30 to 17:00, and is called out from 02:00 to 03:00. This is the whole roster, which
is in examples/one-callout.json:

```json
{
  "time_zone": "America/Iqaluit",
  "agreement": {
    "callout": { "minimum_minutes": 240, "rate": 1.5 },
    "phone": { "minimum_minutes": 30, "rate": 1 },
    "rest": { "minutes": 480, "window_minutes": 660 },
    "higher_rate": 2
  },
  "clinic": [
    { "from": "2027-01-08 08:30", "to": "2027-01-08 17:00", "needs": 1, "opens_with": 1 }
  ],
  "nurses": [
    {
      "name": "Ann",
      "hourly_wage": 60,
      "shifts": [
        { "from": "2027-01-07 08:30", "to": "2027-01-07 17:00" },
        { "from": "2027-01-08 08:30", "to": "2027-01-08 17:00" }
      ],
      "callouts": [{ "from": "2027-01-08 02:00", "to": "2027-01-08 03:00" }]
    }
  ]
}
```

Build the program and run it from the top of this project:

    stet build
    tmp/main examples/one-callout.json

It prints this report:

```text
Clinic 2027-01-08 08:30 to 17:00: opens late, at 2027-01-08 11:00
  closed 2027-01-08 08:30 to 11:00, with 0 of 1 nurse

Ann
  Minimum for callout 2027-01-08 02:00 to 06:00
    callout 2027-01-08 02:00 to 03:00
  Shift 2027-01-07 08:30, longest rest 11h00: rested
  Shift 2027-01-08 08:30, longest rest 5h30: protected until 2027-01-08 11:00
  Lost to rest 2027-01-08 08:30 to 11:00
  Callout pay  4h00  x 1.50  360.00
  Rest pay     2h30  x 1.00  150.00
  Total                      510.00
```

The report follows three rules of the nurses' agreement, whose numbers come from the roster.

- A call is paid for at least its **minimum**. Ann was out for an hour, and is paid for four, at 1.5
  times her wage. A second callout before 06:00 would share that minimum, and not start another.
  Phone advice has a minimum and a rate of its own.
- A nurse needs eight unbroken hours of rest in the eleven before a working day. Ann had only five and
  a half, so she is owed a whole rest from her release at 03:00. That is her **required rest**, and she
  is protected until it ends at 11:00. The shift hours that she loses are paid in full, and the clinic
  can't count on her in them.
- A nurse who works during required rest gets the **higher rate** until released, and the rest then
  starts again. Ann didn't, so she has no such line. The return time in a report is the end of the
  last rest, after any interruptions.

The total leaves out wages for ordinary hours on shift. [examples/night.json](examples/night.json) is
a busier night, with phone advice, a shared minimum and the higher rate, and
[examples/night.txt](examples/night.txt) is its report.

With no file, the command reads standard input. It exits with 1 for a mistake in the roster, 2 for a
wrong argument or a file that can't be read, and 3 if the output was lost (141 for a closed pipe).

## Writing a roster

A span is `{ "from": "2027-01-08 01:00", "to": "2027-01-08 02:00" }`, on the station's clock. A nurse's
spans may overlap, and needn't be sorted. A rate is a multiple of the nurse's wage. A wage has up to
four decimal places, and a rate up to two.

| Field | Meaning | May it be left out? |
|-|-|-|
| `time_zone` | The station's zone, such as `America/Iqaluit` | No |
| `agreement.callout`, `.phone` | The `minimum_minutes` that such a call is paid for, and its `rate` | No |
| `agreement.rest.minutes` | The unbroken rest that a nurse needs before a working day | No |
| `agreement.rest.window_minutes` | Rest only counts within this long before the day begins, and after the last scheduled shift | No |
| `agreement.rest.break_minutes` | Shifts no further apart than this are one day. It must be less than `rest.minutes` | Yes, unless a nurse has a [short gap](#split-shifts) |
| `agreement.rest.phone_is_work` | If false, phone advice neither breaks rest nor earns the higher rate | Yes, and it's then true |
| `agreement.higher_rate` | The rate for work before required rest is complete | No |
| `clinic` | Spans of opening hours. Each must give how many nurses it `needs`, and the fewest it `opens_with` | Yes |
| `nurses` | A list of nurses, each with the fields below | No |
| `name`, `hourly_wage` | The nurse's name and ordinary wage | No |
| `shifts` | Spans that the nurse is scheduled to work | No, but it may be `[]` |
| `callouts` | Spans in which the nurse was called out in person | Yes |
| A callout's `minimum_minutes` | [Its own minimum](#a-callout-with-its-own-minimum), in place of the agreement's | Yes |
| `phone` | Spans in which the nurse gave phone advice | Yes |
| `ordered_in` | Spans in which the nurse is [told to work](#ordering-a-nurse-in) in the clinic, rested or not | Yes |
| `available` | Spans off shift in which a plan may order the nurse in. By itself this earns nothing, and changes no report | Yes |

The program knows only what the roster tells it, so take care over these:

- Include the shift before each night, as well as the one after. Rest is judged against the shift
  after, and time that the roster leaves empty counts as rest. A nurse who is called out from 06:00 to
  07:00 is shown as rested at 08:30 if you leave out her shift that ended at 23:00. Include any earlier
  calls whose rest or minimum is still running, too.
- Check the dates, since a wrong year gets no warning. If Ann's callout is typed as beginning in 2026,
  it's paid for the whole year.
- An extra callout can lower a night's pay, since a callout inside another's minimum starts none. A
  callout from 20:50 to 22:00 with a six-hour minimum pays Ann 540.00. Add one at 20:00 with a one-hour
  minimum, and the two together pay 180.00.

The rest of this section is for less common rosters. [NOTES.md](NOTES.md) has the finer rules, and
lists the other mistakes that are refused.

### Split shifts

A gap between a nurse's shifts that's shorter than `agreement.rest.minutes` could be lunch or a short
night. So a roster that has one is refused, with or without calls, unless it gives `break_minutes`.
Write 60 for an hour's lunch, or 0 if every gap is a night. `null` counts as left out. Shifts that
touch or overlap leave no gap.

Set it to the longest real break, since a wrong value gets no warning:

- If it's too small, lunch is taken for a night. With 60, phone advice during a 75-minute lunch sends
  the nurse home for the afternoon.
- If it's too large, it can hide a sleepless night. With 360, a shift that ends at 02:30 and one that
  begins at 08:30 are one day. The nurse is then expected at 08:30, even after a callout from 03:00 to
  08:00.

### Ordering a nurse in

A span of `ordered_in`, or an order, ends when the nurse is released, and any required rest then
starts again. So for one who stays all day, end it with the shift. An order has no minimum. Outside a
shift, it's paid at the callout rate, unless it gets the higher rate.

An order begins a nurse's day if it begins off shift, with none of their shifts or orders in the
`rest.minutes` before it. Their rest is then measured as it is before a shift. If it's too little, they
get the higher rate from the order's start until they're released, and a whole rest is then required.
The report shows `Worked before rest was complete`, and no `Shift` line. An order that comes sooner
after a shift or another order isn't judged this way, however little the nurse has slept.

So an extra order can lower a nurse's pay, since rest is judged when their day begins. On a day off,
Ann is called out from 06:00 to 07:00 and ordered in from 13:00 to 17:00, which gets the higher rate.
If she's also ordered in from 08:30 to 09:00, her day begins then, rested, and her total falls from
840.00 to 720.00.

### A callout with its own minimum

A callout can give its own minimum, such as six hours for a medevac:

```json
{ "from": "2027-01-07 22:00", "to": "2027-01-08 00:30", "minimum_minutes": 360 }
```

That takes the place of the agreement's, and may be longer or shorter. It's a whole number, and with 0
the report says `No minimum`. Left out or `null`, it's the agreement's. Only a callout can have one,
and it only counts if that callout starts a minimum. NOTES.md says which callouts do.

### Busier hours in the clinic

Clinic spans can't overlap, since one nurse would be counted in both. They may touch, and be in
any order. Write busier hours as a span of their own. This is a day from 08:30 to 17:00, with a
vaccination clinic from 09:00 to 11:00 that needs a second nurse:

```json
"clinic": [
  { "from": "2027-01-08 08:30", "to": "2027-01-08 09:00", "needs": 1, "opens_with": 1 },
  { "from": "2027-01-08 09:00", "to": "2027-01-08 11:00", "needs": 2, "opens_with": 1 },
  { "from": "2027-01-08 11:00", "to": "2027-01-08 17:00", "needs": 1, "opens_with": 1 }
]
```

### Names

No two nurses can have the same name. Names match whatever their case, whitespace at either end, or
how an accent was typed. Curly apostrophes (‘ and ’) match the straight one, and any run of whitespace
inside a name matches one space. Other look-alikes count as different nurses, such as `O'Neil` and
`O´Neil`. Names are printed as the roster gives them.

## Whom to order in

In [examples/morning.json](examples/morning.json), both nurses were called out in the night, and the
clinic can't open until 11:00. At 07:00, the nurse in charge asks for a plan:

    tmp/main examples/morning.json --cover "2027-01-08 07:00"

That prints a plan, and then [the usual report](examples/morning.txt) with its orders added:

    Cover from 2027-01-08 07:00
      order in Siasi 2027-01-08 08:30 to 12:00, longest rest 5h30
      closed 2h30 before, 0h00 after
      short 1h00 before, 8h30 after
      extra cost 210.00

Siasi opens the clinic, and stays until Marc is back at noon. Her rest then starts again, so the day
is short, but never closed. To follow the plan, add its orders to `ordered_in`.

| Option | Meaning |
|-|-|
| `--cover TIME` | Plans every clinic minute from then on. The time is written as in the roster |
| `--full` | Aims for each span's `needs`, and not just its `opens_with` |
| `--spare NAME` | Keeps a nurse out of the plan. Names match as in the roster. It may be repeated |

A bad time, an unknown name, or `--full` or `--spare` without `--cover` exits with 2.

Minutes are settled in time order, so an order that restarts a rest can lead to more, that day or the
next. When a minute is below the aim, the plan picks from the nurses who are scheduled or `available`,
and aren't spared, on a callout or already counted. It orders in as many as are missing, or all if
there are too few, but nobody if the clinic would still be closed. It prefers, in turn:

1. The nurse who was ordered in most recently, unless that order ended `rest.minutes` ago or more.
2. The longest unbroken rest in the `window_minutes` before that minute. Shift hours lost to rest
   count as rest here.
3. The lower wage.
4. The earlier place in the roster.

`closed` and `short` add up the minutes that the report marks so, from the given time on, without and
with the orders. The extra cost is the rise in the nurses' totals, less the ordinary wages for shift
minutes that now get rest pay or the higher rate, since those were owed anyway. A saving has a minus
sign.

Read a plan before you follow it, since it has these limits:

- It follows the preferences above, and doesn't seek the lowest cost.
- It has no cap on hours, and keeps whoever is already in. If the clinic is open all weekend, it can
  keep one nurse at work for 72 hours straight, with no warning, while another is rested and available.
- Its orders can [lower a nurse's pay](#ordering-a-nurse-in), and it then shows that as a saving.
- A wrong year after `--cover` gets no warning. A time after the clinic's last span gives `no orders`
  and `closed 0h00`.

## The library

`callouts.assess` takes a `roster.Roster` (src/roster.stet), whose times are minutes since 1970 in
UTC. It returns each nurse's groups of calls, return times and pay, and the clinic's shortages. It
reads no file or clock. It refuses the same gaps and overlaps as the command, by failing with a
`roster.Problem`. From a module in src/:

```stet
import ./callouts
import ./roster_file

pub fn print_pay(json: [u8]) {
  outcome = callouts.assess(roster_file.read(json).roster)
  for nurse in outcome.nurses { Console.print("{nurse.name}: {nurse.pay.total}") }
}
```

A nurse's `callouts` are `roster.Callout { span }`, or `roster.Callout { span, minimum_minutes: 360 }`
for one with its own minimum. The other lists hold plain spans.

`cover.plan(roster, orders.Request { from, aim: :full, spared: ["Marc"] })` returns the orders, the
closed and short minutes, the extra cost and the outcome with the orders added. It fails as `assess`
does, or with an `orders.UnknownNurse`.

## What's proved, and what's tested

A rule that's proved holds for every roster, and one that's tested has only been tried on some. In
short, the rules on minimums, pay, rest and staffing are proved. Reading the roster, writing the report
and most of a plan are only tested. `stet prove` checks the proofs, and `stet test --scripts` runs the
tests.

### Proved of every assessment

These hold for every answer from `callouts.assess`, in terms of the roster that it was given.

- **Minimums.** No callout starts a minimum inside another callout's, and no phone call starts one
  inside any. A call starts a whole minimum, its own or else the agreement's, unless it takes the
  nurse from work, or comes under an earlier call or minimum as NOTES.md says. Callouts that begin
  together share the longest. No call is dropped or listed twice.
- **Calls from work.** A call starts no minimum if it begins while the nurse is on shift and not
  protected, or if it takes them from ordered work, as rule 14 in NOTES.md defines that.
- **Call pay.** Every minute of a minimum, and of a call outside a shift or in required rest, is paid
  at the agreement's rate for that kind of call or a better one. Time ordered in is paid like a
  callout with no minimum. No other minute gets call pay, and none gets both the callout rate and
  the phone rate.
- **Rest.** A whole rest is required when a nurse who hasn't had one is released too late to have it
  before the working day, or is released from a day that began with an order after too little rest.
  It starts again after any work that interrupts it, and is required at no other time. After a night
  with calls, nobody is expected on shift before they've had enough unbroken rest. They can still be
  ordered in.
- **Return times.** Each working day is listed with the longest rest in its window, since the last
  scheduled shift. A return time is the first minute that isn't protected, and comes straight after
  a whole unbroken rest. If `break_minutes` is left out, a day only begins after enough time off shift
  for a whole rest, so lunch is never taken for a night.
- **Rest pay.** Every scheduled minute in required rest is paid, at the whole wage or else at the
  higher rate. No other minute gets rest pay.
- **The higher rate.** It starts when a nurse works during required rest, works on into a shift after
  too short a night, or begins a day with an order after one. It lasts until they're released. No
  other minute gets it.
- **Amounts.** Each line of pay is its minutes at the nurse's wage and that line's rate, to the
  nearest cent, and the total is their sum.
- **The clinic.** Its head count is the nurses who are ordered in, or on shift and not protected,
  leaving out any on a callout. Every short minute is listed with that count, and no other minute
  is. It opens at the first minute with enough nurses, and is marked closed whenever it has too few.
  No minute is in two spans, so no nurse is counted in two at once.
- **Refusals.** A roster is refused if its higher rate is too low, a name is repeated, clinic spans
  overlap, a gap between shifts is shorter than a rest and `break_minutes` is left out, or its times,
  with room for rest and minimums, go outside the years 1 to 9998. `assess` refuses no other roster,
  as long as wages are at most 1,000,000 an hour and rates at most 100. The command also refuses
  mistakes in the file, such as a bad time or an unknown field.

In the rules on rest and the higher rate:

- Calls and work mean callouts, time ordered in and, unless `phone_is_work` is false, phone advice.
- A night is only judged if a shift in the roster follows it, or an order that begins a day.
- Time that the roster leaves empty counts as rest.

Three more proved rules compare two answers for a nurse:

- Callouts' own minimums don't change the nurse's rest, return times or minutes in the clinic.
- The same callouts give the same pay on every line, however they're listed.
- Judging rest before an order changes no return time, nor which minutes on shift are protected. So
  it changes no head count.

### Proved or checked of every plan

- **Checked on every call.** A plan never closes the clinic in a minute when it would have been open.
  It orders nobody in for a minute when the clinic stays closed, or would meet its aim without them.
  It's proved that no plan is returned unless it meets both. One that didn't would stop the program,
  and it's only tested that this doesn't happen.
- **Proved.** The outcome under a plan is what `assess` gives for the roster with those orders added to
  `ordered_in`, and nothing else changed.
- **Partly proved.** A plan takes as many nurses as are missing, in order of preference. It's proved
  that when it picks from a list of nurses, it passes nobody over for one who is less preferred.
  That it takes enough different nurses is only tested. So is making that list, with each nurse's
  rest and last order, and deciding when to pick again.

### Only tested

The proofs stop at `assess` and `cover.plan`, and they take the reading of the spec that this page
and NOTES.md give. These are only tested:

- A plan has all the orders that it should, and none for a nurse who is spared or neither scheduled
  nor available. Its hours, its extra cost and its text are right.
- Neither minimums nor judging rest before an order change whom a plan orders in.
- The command reads the JSON and the times on the station's clock correctly, and gives the right
  report, reason for a refusal and exit code. [One example](examples/two-days.json) crosses a clock
  change.
- `assess` and `cover.plan` don't crash. Arithmetic and indexes that aren't proved safe are checked at
  run time, so a slip there would stop the program, and not give a wrong amount.
- The calendar's limits, which the proofs take from the code, are the years 1 and 9998.
- The right spellings count as the same name. The proofs take those from `roster.name_key`.
- A shortage is listed as one stretch when one nurse takes over from another.

The whole library is also compared with a minute-by-minute model on 3,000 rosters, with varied wages,
rates and minimums. Every line of the report is compared with a second model on 200 long rosters, and
checked on ten years of nights for twenty nurses, which take under a second.

Plans are compared with a third model on 5,000 rosters. Ten years of broken nights for twenty nurses
are planned in a second or two, and entering those orders as printed gives the same report.

### Where to find them

- The exact claims are at the top of `assess` in [src/callouts.stet](src/callouts.stet) and of `plan`
  in [src/cover.stet](src/cover.stet). Those that compare two answers are in
  [src/comparisons.stet](src/comparisons.stet).
- Their terms are defined in [src/promises.stet](src/promises.stet), which draws on
  src/calls_promises.stet and src/rest_promises.stet, and in
  [src/cover_checks.stet](src/cover_checks.stet). Those on head counts and amounts are in
  src/clinic.stet and src/pay.stet.
- The lemmas are in src/proofs/. They only help the prover, so you needn't read them to know what's
  proved.
- Each module's tests are beside it. The command's are in src/main.tests and src/command/, and the
  scripts in test/ run the built program.
