date,drive,capacity_gb,interface,errors,reallocated,status
2027-01-01,bay-7,4000,sata,0,0,ok
2027-01-06,bay-7,4000,sata,,,failed
