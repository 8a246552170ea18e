# Notes

## Open questions about the spec

1. Should an extra order be able to lower a nurse's pay? On a day off, Ann is called out from 06:00 to
   07:00 and ordered in from 13:00 to 17:00, which gets the higher rate. If a plan also orders her in
   from 08:30 to 09:00, her day begins then, rested, and the later order isn't judged. At 60.00 an
   hour on the examples' agreement, her total falls from 840.00 to 720.00.

## Rules that must always hold

1. A second callout inside an already paid minimum never starts another minimum.
2. Scheduled hours lost to required rest are paid in full.
3. A nurse who works before that rest is complete gets the higher rate for every minute until
   released.
4. After a night with calls, nobody is expected at work until they've had enough unbroken rest.
5. No minute of a call goes unpaid, and none is paid at two call rates.
6. A nurse who is resting is never counted as staffing the clinic, and no short minute is left out.
7. Lunch is never taken for a night because a setting was left out.
8. No nurse is counted in two clinic spans in the same minute.
9. Following a plan never closes the clinic in a minute when it would have been open, on any day.
10. A plan orders nobody in for a minute when the clinic stays closed, or would meet its aim without
    that nurse.
11. The report under a plan is just what entering its orders as `ordered_in` would give.
12. A callout's own minimum changes nobody's rest or return time, nor the clinic's staffing, nor whom
    a plan orders in.
13. The order in which callouts are listed changes nobody's pay.
14. A nurse who is called away from ordered work gets no minimum for it, unless their shift ends
    just as the order does.
15. A nurse whose day begins with an order, after too little rest, gets the higher rate until
    released.
16. Rules 14 and 15 change nobody's return time, nor the clinic's staffing, nor whom a plan orders in.

## Other rules

Calls
- A minimum runs from the start of the call that opened it. Later calls don't extend it, and any
  minutes that they run past it are paid as worked.
- A callout just as a minimum ends starts another, unless it follows straight on from a callout.
- A callout's own minimum is ignored when it begins inside another callout's minimum, and doesn't
  lengthen that one.
- A callout that begins during or straight after another starts no minimum, even if it has its own
  and none is running.
- Callouts that begin in the same minute share the longest of their minimums, counting the
  agreement's for one that gives none. They're listed with the longest minimum first.
- A callout inside a phone call's minimum starts its own. The minutes that they share are paid once.
- Phone advice that begins in a callout's minimum, or during or straight after a callout, starts no
  minimum.
- A call that begins while the nurse is at work starts no minimum, and only earns the call rate
  outside the shift. One that wakes a nurse in hours lost to rest does start a minimum, and is paid
  for as long as it lasts.
- A callout or phone advice that begins just as an order ends starts no minimum, whether or not the
  nurse comes back. If they go off shift in that minute, it starts one like any call as a shift ends.
  So does a callout that begins later, even if phone advice fills the gap.
- Time `ordered_in` has no minimum. Outside a shift, it's paid at the callout rate or the higher rate.
- Spans may overlap and come in any order. A minute that could earn both call rates gets the better,
  and counts as callout time if they're equal.
- With a minimum of 0, that kind of call is paid only as worked.

Rest
- Rest must fall in the agreement's window before the working day, and exactly the required rest is
  enough. It's counted from the end of the last scheduled shift at the earliest.
- Shift hours lost to rest make up for the night before, and don't count again toward the next.
- A short night with no calls is reported, and delays nothing.
- A nurse who had their rest before an early callout isn't delayed by it.
- Rest becomes required when a nurse who hasn't had it is released too late to have it before the
  shift.
- If an unrested nurse's call runs into the shift, the higher rate begins with the shift.
- The return time that's reported is the end of the last rest, after any interruptions.
- If a call runs into an order that begins a tired day, the higher rate begins with the order.
- Orders that touch or overlap are one order, so only the first can begin a day.

Pay
- The higher rate covers any work, calls included, but only once rest is required or a tired day has
  begun. A call before that point earns the call rate.
- A minimum is paid in full, on top of wages or rest pay. So is phone advice in hours lost to rest,
  when `phone_is_work` is false.
- The higher rate replaces the wage during a shift, and the call rate outside one.
- The total leaves out wages for ordinary hours on shift.
- Each of a nurse's four lines of pay is rounded once, with half a cent going to the nurse.
- A wage has up to four decimal places, and a rate up to two.

The clinic
- A nurse on a callout doesn't staff the clinic, but one giving phone advice does.
- It opens at the first minute with enough nurses, and may close again later.

A plan for cover
- Whether a nurse is needed in a minute is judged with the plan's earlier orders in place.
- The nurse who was "ordered in most recently" is the one whose order ended last. Two who are both
  still in tie.
- An order in the roster only makes a nurse the most recent once it has happened.
- A new order that touches one in the roster is listed with just its new minutes.
- A spared nurse still works their shifts, and any orders that the roster gives them.
- A nurse who is `available` can be ordered in during required rest, as one who is scheduled can.
- `available` may overlap a shift, where it adds nothing.
- A closed minute isn't also counted as short.

What's refused
- A higher rate that's below 1 or below either call rate.
- A gap between a nurse's shifts that's shorter than the required rest, unless `break_minutes` is
  given. A `break_minutes` of `null` counts as left out.
- A `break_minutes` that isn't less than `rest.minutes`.
- Clinic spans that share a minute.
- A field that isn't known, or a span that doesn't end after it begins.
- Times that go outside the years 1 to 9998, with a nurse's rest window and minimums on either side.
  That includes `available`, so that any order can be entered. A `--cover` time outside those years
  is a bad time.
- A callout's own minimum that would run past the year 9998 from that callout's start, even if the
  callout starts no minimum.
- Pay that's too large to work out, which takes a wage over 1,000,000 an hour or a rate over 100.
  A plan is also refused if its extra cost is too large to add up.
- A time with any seconds other than zero, even `02:00:60` or a nanosecond. `02:00:00.000` is accepted.
- A time that the clocks skip, and one that they repeat unless it has an offset, as in
  `2026-11-01 01:30-04:00`.
- An offset that isn't the station's at that time. A time that ends in `Z` is accepted, as UTC.
