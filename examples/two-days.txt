Clinic 2026-10-31 15:00 to 18:00: opens on time
  closed 2026-10-31 16:00 to 16:45, with 0 of 1 nurse

Clinic 2026-11-01 08:00 to 12:00: opens late, at 2026-11-01 09:15
  closed 2026-11-01 08:00 to 09:15, with 1 of 2 nurses

Leah
  No minimum
    callout 2026-10-31 16:00 to 16:45
  No minimum
    phone advice 2026-11-01 03:00 to 03:07
  Shift 2026-10-31 15:00, longest rest 10h00: rested
  Shift 2026-11-01 06:00, longest rest 7h00: not delayed, but the roster leaves too little rest
  Phone pay  0h07  x 1.25  7.00
  Total                    7.00

Tomas
  Minimum for callout 2026-11-01 01:30-04:00 to 03:30
    callout 2026-11-01 01:30-04:00 to 01:15-05:00
  Shift 2026-11-01 08:00, longest rest 6h45: protected until 2026-11-01 09:15
  Lost to rest 2026-11-01 08:00 to 09:15
  Callout pay  3h00  x 1.50  234.56
  Rest pay     1h15  x 1.00   65.16
  Total                      299.72
