{"switches":[{"name":"North","mapping":{"columns":[["seconds","secs"],["ending","last"],["number","seq"],["reference","ref"],["start","start"]],"date_order":"year_first","counts_from_zero":false,"last_marks":["Y"]},"correction":0},{"name":"South","mapping":{"columns":[["seconds","secs"],["ending","flag"],["number","seq"],["reference","ref"],["start","start"]],"date_order":"day_first","counts_from_zero":false,"last_marks":[]},"correction":0}],"batches":[{"name":"Held from run 1","text":"switch,reference,fragment,last,switch_start,seconds,caller,called,clock_correction,held_because,unreadable_row\r\nNorth,D,2,yes,2027-01-04 12:15:00,30,,,0,Fragment 1 is missing,\r\nNorth,J,,no,,4021,,,0,\"The row has 6 cells, not 5\",\"J,1,Y,2027-01-04 10:00:00,4021,900\"\r\n"},{"name":"n","switch":"North","text":"ref,seq,last,start,secs\nD,1,N,2027-01-04 12:00:00,900"},{"name":"s","switch":"South","text":"ref,seq,flag,start,secs\nS,1,E,01/05/2027 12:00:00,7"}],"tariff":{"schedule":{"periods":[{"weekdays":[0,1,2,3,4],"from":28800,"to":64800}],"holidays":[]},"rounding":{"first":60,"next":60,"carrier":"last_line"},"tolerance":2},"closed_runs":[{"number":1,"balance":{"input":4141,"billed":90,"held":4051,"duplicate":0},"billable_file":"switch,reference,caller,called,line,band,from,to,seconds,rounding,billable_seconds\r\nNorth,A,,,1,peak,2027-01-04 10:00:00,2027-01-04 10:01:30,90,30,120\r\n","held_file":"switch,reference,fragment,last,switch_start,seconds,caller,called,clock_correction,held_because,unreadable_row\r\nNorth,D,2,yes,2027-01-04 12:15:00,30,,,0,Fragment 1 is missing,\r\nNorth,J,,no,,4021,,,0,\"The row has 6 cells, not 5\",\"J,1,Y,2027-01-04 10:00:00,4021,900\"\r\n"}],"register":[[{"switch":"North","reference":"A"},{"run":1,"fragments":[{"call":{"switch":"North","reference":"A"},"number":1,"is_last":true,"start":1799056800,"seconds":90,"caller":"","called":""}]}]],"is_sample":false}
