employee,date,note
