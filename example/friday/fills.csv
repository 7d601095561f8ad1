fill,order,shares,time
F1,103,80,2027-01-08T14:00:00-05:00
