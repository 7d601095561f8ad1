order,time
105,2027-01-08T15:30:00-05:00
