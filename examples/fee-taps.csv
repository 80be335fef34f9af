di,2027-01-04T10:00:00+01:00,entry,Airport
di,2027-01-04T10:10:00+01:00,exit,Central
ed,2027-01-04T10:00:00+01:00,entry,Airport
ed,2027-01-04T10:10:00+01:00,exit,Central
ed,2027-01-04T14:00:00+01:00,entry,Airport
ed,2027-01-04T14:10:00+01:00,exit,Central
