{"switches":[{"name":"North","mapping":{"columns":[["seconds","secs"],["ending","last"],["number","seq"],["reference","ref"],["start","start"]],"date_order":"year_first","counts_from_zero":false,"last_marks":["Y"]},"correction":0,"is_confirmed":true}],"batches":[],"tariff":{"schedule":{"periods":[{"weekdays":[0,1,2,3,4],"from":28800,"to":64800}],"holidays":[]},"rounding":{"first":60,"next":60,"carrier":"last_line"},"tolerance":2},"closed_runs":[{"number":1,"balance":{"input":90,"billed":90,"held":0,"duplicate":0},"billable_file":"switch,reference,caller,called,line,band,from,to,seconds,rounding,billable_seconds\r\nNorth,A,,,1,peak,2027-01-04 10:00:00,2027-01-04 10:01:30,90,30,120\r\n","held_file":"switch,reference,fragment,last,switch_start,seconds,caller,called,clock_correction,held_because,unreadable_row,marker,marker_column,jumbled,held_under,counted_as\r\n"}],"register":[[{"switch":"North","reference":"A"},{"run":1,"fragments":[{"call":{"switch":"North","reference":"A"},"number":1,"is_last":true,"start":1799056800,"seconds":90,"caller":"","called":""}]}]],"is_sample":false}
