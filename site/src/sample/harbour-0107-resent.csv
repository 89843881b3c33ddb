call_ref,seq,last,start,duration,a_number,b_number
H-4105,4,Y,2027-01-07 17:05:31,344,02079460660,07700900209
H-4106,1,N,2027-01-07 17:31:20,900,02079460797,01174960500
H-4106,2,N,2027-01-07 17:46:20,900,02079460797,01174960500
