Cover from 2027-01-08 07:00
  order in Siasi 2027-01-08 08:30 to 12:00, longest rest 5h30
  closed 2h30 before, 0h00 after
  short 1h00 before, 8h30 after
  extra cost 210.00

Clinic 2027-01-08 08:30 to 17:00: opens on time
  short 2027-01-08 08:30 to 17:00, with 1 of 2 nurses

Marc
  Minimum for callout 2027-01-08 02:15 to 06:15
    callout 2027-01-08 02:15 to 04:00
  Shift 2027-01-08 08:30, longest rest 4h45: protected until 2027-01-08 12:00
  Lost to rest 2027-01-08 08:30 to 12:00
  Callout pay  4h00  x 1.50  333.00
  Rest pay     3h30  x 1.00  194.25
  Total                      527.25

Siasi
  Minimum for phone advice 2027-01-07 22:10 to 22:40
    phone advice 2027-01-07 22:10 to 22:20
  Minimum for callout 2027-01-07 23:30 to 2027-01-08 03:30
    callout 2027-01-07 23:30 to 2027-01-08 00:15
    callout 2027-01-08 02:00 to 03:00
  Shift 2027-01-08 08:30, longest rest 5h30: protected until 2027-01-08 20:00
  Worked before rest was complete 2027-01-08 08:30 to 12:00
  Lost to rest 2027-01-08 12:00 to 17:00
  Callout pay  4h00  x 1.50   360.00
  Phone pay    0h30  x 1.00    30.00
  Higher rate  3h30  x 2.00   420.00
  Rest pay     5h00  x 1.00   300.00
  Total                      1110.00
