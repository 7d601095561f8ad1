order,broker,symbol,side,shares,limit,time
101,ALFA,ACME,buy,100,50.00,2027-01-08T09:31:00-05:00
102,BRAVO,ACME,buy,75,50.01,2027-01-08T10:15:00-05:00
103,ALFA,ACME,sell,200,52.00,2027-01-08T11:00:00-05:00
104,BRAVO,BOLT,buy,300,18.40,2027-01-08T11:20:00-05:00
105,BRAVO,BOLT,sell,50,19.00,2027-01-08T13:05:00-05:00
