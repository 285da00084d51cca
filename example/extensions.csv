student,assignment,due
bob,lab,2027-01-08
