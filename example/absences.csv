employee,from,until,part,reason
E1,2027-02-26,2027-02-26,day,paid leave
