# Notes

## Rules that must always hold

1. A second callout inside an already paid minimum never starts another minimum.
2. Scheduled hours lost to required rest are paid in full.
3. A nurse who works before that rest is complete gets the higher rate for every minute until
   released.
4. After a night with calls, nobody is expected at work until they've had enough unbroken rest.
5. No minute of a call goes unpaid, and none is paid at two call rates.
6. A nurse who is resting is never counted as staffing the clinic, and no short minute is left out.
7. Lunch is never taken for a night because a setting was left out.
8. No nurse is counted in two clinic spans in the same minute.
9. Following a plan never closes the clinic in a minute when it would have been open, on any day.
10. A plan orders nobody in for a minute when the clinic stays closed, or would meet its aim without
    that nurse.
11. The report under a plan is just what entering its orders as `ordered_in` would give.
12. A callout's own minimum changes nobody's rest or return time, nor the clinic's staffing, nor whom
    a plan orders in.
13. The same callouts give the same pay, however they're listed.
14. A call that takes a nurse from ordered work starts no minimum. That includes a callout or phone
    advice that begins just as the order ends, whether or not the nurse comes back, unless their
    shift ends in that minute too. It doesn't include a callout that begins later, even if phone
    advice fills the gap.
15. A nurse whose day begins with an order, after too little rest, gets the higher rate until
    released.
16. Nobody's return time, nor the clinic's staffing, nor whom a plan orders in, depends on whether a
    call from ordered work starts a minimum, or on whether rest is judged before an order.

## Other rules

Calls
- A minimum runs from the start of the call that opened it. Later calls don't extend it, and any
  minutes that they run past it are paid as worked.
- A callout that begins inside another callout's minimum, or during or straight after another
  callout, starts no minimum and lengthens none, even if it has its own. Otherwise, one that begins
  just as a minimum ends starts another.
- Callouts that begin in the same minute share the longest of their minimums, counting the
  agreement's for one that gives none. They're listed with the longest minimum first.
- A callout inside a phone call's minimum starts its own. The minutes that they share are paid once.
- Phone advice that begins in a callout's minimum, or during or straight after a callout, starts no
  minimum.
- A call that begins while the nurse is at work starts no minimum, and only earns the call rate
  outside the shift. One that begins as the shift ends can start a minimum. So can one that wakes a
  nurse in hours lost to rest, and it's paid for as long as it lasts.
- A minute that could earn both call rates gets the better, and counts as callout time if they're
  equal.
- With a minimum of 0, that kind of call is paid only as worked.

Rest
- Exactly the required rest is enough.
- Shift hours lost to rest make up for the night before, and don't count again toward the next.
- A short night with no calls is reported, and delays nothing.
- A nurse who had their rest before an early callout isn't delayed by it.
- Orders that touch or overlap are one order, so only the first can begin a day.

Pay
- The higher rate covers any work, calls included, but only once rest is required or a tired day has
  begun. A call before that point earns the call rate. If it runs on into the shift or order that
  begins a tired day, the higher rate begins with that shift or order.
- A minimum is paid in full, on top of wages or rest pay. So is phone advice in hours lost to rest,
  when `phone_is_work` is false.
- The higher rate replaces the wage during a shift, and the call rate outside one.
- Each of a nurse's four lines of pay is rounded once, with half a cent going to the nurse.

The clinic
- A nurse who is giving phone advice still staffs the clinic.
- The clinic may close again after it has opened.

A plan for cover
- Whether a nurse is needed in a minute is judged with the plan's earlier orders in place.
- The nurse who was "ordered in most recently" is the one whose order ended last. Two who are both
  still in tie.
- An order in the roster only makes a nurse the most recent once it has happened.
- A new order that touches one in the roster is listed with just its new minutes.
- A spared nurse still works their shifts, and any orders that the roster gives them.
- A nurse who is `available` can be ordered in during required rest, as one who is scheduled can.
  Where `available` overlaps a shift, it adds nothing.
- A closed minute isn't also counted as short.

What's refused
- A higher rate that's below 1 or below either call rate.
- A field that isn't known, or a span that doesn't end after it begins.
- Times that go outside the years 1 to 9998, with a nurse's rest window and minimums on either side.
  That includes `available`, so that any order can be entered. A `--cover` time outside those years
  is a bad time.
- A callout's own minimum that would run past the year 9998 from that callout's start, even if the
  callout starts no minimum.
- Pay that's too large to work out, which takes a wage over 1,000,000 an hour or a rate over 100.
  A plan is also refused if its extra cost is too large to add up.
- A time with any seconds other than zero, even `02:00:60` or a nanosecond. `02:00:00.000` is accepted.
- A time that the clocks skip, and one that they repeat unless it has an offset, as in
  `2026-11-01 01:30-04:00`.
- An offset that isn't the station's at that time. A time that ends in `Z` is accepted, as UTC.
