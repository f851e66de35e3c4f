job graft
job move cells
gap graft -> move cells: 9 to 10 days
date graft: 2027-05-01 to 2027-05-16
away 2027-07-10 to 2027-07-18
away 2027-04-01 to 2027-08-31 on Mon Tue Wed Thu Fri
