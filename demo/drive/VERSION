2027-01
