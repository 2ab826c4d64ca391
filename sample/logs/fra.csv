date,drive,capacity_gb,interface,errors,reallocated,status
2027-01-01,bay-1,4000,sata,0,8,ok
2027-01-04,bay-1,4000,sata,0,20,ok
