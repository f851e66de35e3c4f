# A batch that's planned around work and a holiday. The numbers are only an example.
job drone comb in
job set up builder
job graft
job check take
step cells sealed
job make nucs
job move cells
step emerge
step mating
job check eggs
job cage queens

gap drone comb in -> mating: at least 38 days
gap set up builder -> graft: 1 to 2 days
gap graft -> check take: 1 to 2 days
gap graft -> cells sealed: 5 days
gap graft -> move cells: 9 to 10 days
gap make nucs -> move cells: 1 to 2 days
gap graft -> emerge: 12 days
gap emerge -> mating: 5 to 14 days
gap mating -> check eggs: 3 to 7 days
gap check eggs -> cage queens: 7 to 14 days

date drone comb in: 2027-04-01
date cage queens: on or before 2027-06-20

away 2027-04-05 to 2027-06-30 on Wed Thu Fri
away 2027-05-15 to 2027-05-23
