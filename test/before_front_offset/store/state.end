
342786102 13073 17 2 7859
