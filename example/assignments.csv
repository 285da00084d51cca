id,due,zone,pieces
essay,2027-01-05 17:00,Europe/London,page1;page2
lab,2027-01-06,Europe/London,report;data
