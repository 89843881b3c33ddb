call_ref,seq,last,start,duration,a_number,b_number
H-4105,2,N,2027-01-07 16:35:31,900,02079460660,07700900209
H-4108,3,Y,2027-01-07 23:54:40,591,02079460071,07700900082
