# Notes

## Open questions about the spec

1. **Does the higher rate cover a second night call, or only the shift?** The spec says "a nurse who
   works before that rest is complete", so here it covers any work, calls included.
2. **Does a callout start its own minimum inside a phone call's minimum?** Here it does. Otherwise a
   nurse who gave advice and then went in would get less than one who just went in. The minutes
   that the two minimums share are paid once.
3. **Is a minimum cut short when the next shift begins?** Here it isn't. It's paid in full, on top of
   the shift's wages or the pay for rest.
4. **When must the unbroken rest fall?** The spec doesn't say, so the agreement gives a window before
   the shift. A window as long as the rest means that the rest has to follow the last call.
5. **Is rest required when the roster alone leaves too little, with no calls?** Here it isn't. The
   short night is reported, and the shift isn't delayed.

## Rules that must always hold

1. A second callout inside an already paid minimum never starts another minimum.
2. Scheduled hours lost to required rest are paid in full.
3. A nurse who works before that rest is complete gets the higher rate for every minute until
   released.
4. After a night with calls, nobody is expected at work until they've had enough unbroken rest.
5. No minute of a call goes unpaid, and none is paid at two call rates.
6. A nurse who is resting is never counted as staffing the clinic, and no short minute is left out.
