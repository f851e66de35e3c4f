# The first batch of the year. The numbers are only an example.
step graft
step transfer cells
step emergence
step mating flights
step check for eggs

gap graft -> transfer cells: 9 to 10 days
gap graft -> emergence: 11 to 12 days
gap transfer cells -> emergence: at least 1 day
gap emergence -> mating flights: 5 to 14 days
gap mating flights -> check for eggs: at least 3 days

date graft: on or after 2027-05-01
date transfer cells: on or before 2027-05-14
