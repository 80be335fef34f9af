cy,2027-01-04T08:00:00+01:00,entry,Harbor
cy,2027-01-04T08:10:00+01:00,exit,Central
cy,2027-01-04T17:30:00+01:00,entry,Central
cy,2027-01-04T17:40:00+01:00,exit,Harbor
cy,2027-01-05T08:00:00+01:00,entry,Harbor
cy,2027-01-05T08:10:00+01:00,exit,Central
cy,2027-01-05T17:30:00+01:00,entry,Central
cy,2027-01-05T17:40:00+01:00,exit,Harbor
cy,2027-01-06T08:00:00+01:00,entry,Harbor
cy,2027-01-06T08:10:00+01:00,exit,Central
cy,2027-01-06T17:30:00+01:00,entry,Central
cy,2027-01-06T17:40:00+01:00,exit,Harbor
cy,2027-01-07T08:00:00+01:00,entry,Harbor
cy,2027-01-07T08:10:00+01:00,exit,Central
cy,2027-01-07T17:30:00+01:00,entry,Central
cy,2027-01-07T17:40:00+01:00,exit,Harbor
cy,2027-01-08T08:00:00+01:00,entry,Harbor
cy,2027-01-08T08:10:00+01:00,exit,Central
cy,2027-01-08T17:30:00+01:00,entry,Central
cy,2027-01-08T17:40:00+01:00,exit,Harbor
