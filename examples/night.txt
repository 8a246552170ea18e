Clinic 2027-01-08 08:30 to 12:00: opens late, at 2027-01-08 09:30
  closed 2027-01-08 08:30 to 09:30, with 0 of 2 nurses
  short 2027-01-08 09:30 to 11:00, with 1 of 2 nurses

Siasi
  Minimum for phone advice 2027-01-07 22:10 to 22:40
    phone advice 2027-01-07 22:10 to 22:20
  Minimum for callout 2027-01-07 23:30 to 2027-01-08 03:30
    callout 2027-01-07 23:30 to 2027-01-08 00:15
    callout 2027-01-08 02:00 to 03:00
  Shift 2027-01-08 08:30, longest rest 5h30: protected until 2027-01-08 11:00
  Lost to rest 2027-01-08 08:30 to 11:00
  Callout pay  4h00  x 1.50  360.00
  Phone pay    0h30  x 1.00   30.00
  Rest pay     2h30  x 1.00  150.00
  Total                      540.00

Marc
  Minimum for callout 2027-01-08 02:15 to 06:15
    callout 2027-01-08 02:15 to 04:00
  Shift 2027-01-08 08:30, longest rest 4h45: protected until 2027-01-08 21:00
  Worked before rest was complete 2027-01-08 09:30 to 13:00
  Lost to rest 2027-01-08 08:30 to 09:30
  Lost to rest 2027-01-08 13:00 to 17:00
  Callout pay  4h00  x 1.50  333.00
  Higher rate  3h30  x 2.00  388.50
  Rest pay     5h00  x 1.00  277.50
  Total                      999.00
