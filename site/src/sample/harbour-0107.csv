call_ref,seq,last,start,duration,a_number,b_number
H-4101,1,N,2027-01-07 07:52:10,900,02079460112,01314960045
H-4101,2,Y,2027-01-07 08:07:10,365,02079460112,01314960045
H-4102,1,Y,2027-01-07 09:14:03,48,02079460249,07700900336
H-4103,1,N,2027-01-07 11:02:45,900,02079460386,01174960627
H-4103,2,N,2027-01-07 11:17:45,900,02079460386,01174960627
H-4103,3,Y,2027-01-07 11:32:45,410,02079460386,01174960627
H-4104,1,Y,2027-01-07 14:40:00,0,02079460523,01314960918
H-4105,1,N,2027-01-07 16:20:31,900,02079460660,07700900209
H-4105,3,N,2027-01-07 16:50:31,900,02079460660,07700900209
H-4105,4,Y,2027-01-07 17:05:31,344,02079460660,07700900209
H-4106,1,N,2027-01-07 17:31:20,900,02079460797,01174960500
H-4106,2,N,2027-01-07 17:46:20,900,02079460797,01174960500
H-4106,3,N,2027-01-07 18:01:20,900,02079460797,01174960500
H-4106,4,Y,2027-01-07 18:16:20,427,02079460797,01174960500
H-4107,1,Y,2027-01-07 19:05:12,312,02079460934,01314960791
H-4108,1,N,2027-01-07 23:24:40,900,02079460071,07700900082
H-4108,2,N,2027-01-07 23:39:40,900,02079460071,07700900082
