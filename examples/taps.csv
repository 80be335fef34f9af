ann,2027-01-04T08:35:00+01:00,entry,Museum
ann,2027-01-04T08:00:00+01:00,entry,Central
ann,2027-01-04T08:10:00+01:00,exit,Museum
ann,2027-01-04T08:55:00+01:00,exit,Harbor
ann,2027-01-04T20:00:00+01:00,entry,Harbor
bob,2027-01-04T10:00:00+01:00,entry,Harbor
bob,2027-01-04T10:20:00+01:00,exit,Central
bob,2027-01-04T13:00:00+01:00,entry,Central
bob,2027-01-04T13:25:00+01:00,exit,University
bob,2027-01-04T17:00:00+01:00,entry,University
bob,2027-01-04T17:20:00+01:00,exit,Museum
