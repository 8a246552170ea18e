Clinic 2027-01-08 08:30 to 17:00: opens late, at 2027-01-08 11:00
  closed 2027-01-08 08:30 to 11:00, with 0 of 1 nurse

Ann
  Minimum for callout 2027-01-08 02:00 to 06:00
    callout 2027-01-08 02:00 to 03:00
  Shift 2027-01-07 08:30, longest rest 11h00: rested
  Shift 2027-01-08 08:30, longest rest 5h30: protected until 2027-01-08 11:00
  Lost to rest 2027-01-08 08:30 to 11:00
  Callout pay  4h00  x 1.50  360.00
  Rest pay     2h30  x 1.00  150.00
  Total                      510.00
