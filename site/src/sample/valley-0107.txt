id|leg|final|epoch|secs|orig|dest
V-90|1|0|1799300880|1200|01134960893|07700900828
V-90|2|0|1799302080|1200|01134960893|07700900828
V-90|3|0|1799303280|1200|01134960893|07700900828
V-90|4|1|1799304480|1030|01134960893|07700900828
V-91|?|1|1799320530|183|01134960030|01174960119
V-92|1|0|1799330700|1200|01134960167|01314960410
V-92|2|1|1799331900|542|01134960167|01314960410
V-93|1|0|1799350244|1200|01134960304|07700900701
V-93|2|1|1799351444|105|01134960304|07700900701
