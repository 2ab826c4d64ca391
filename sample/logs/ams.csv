date,drive,capacity_gb,interface,errors,reallocated,status
2027-01-01,bay-1,4000,sata,0,0,ok
2027-01-01,bay-2,1920,nvme,0,0,ok
2027-01-02,bay-1,4000,sata,10,0,ok
2027-01-02,bay-2,1920,nvme,3,0,ok
2027-01-05,bay-1,4000,sata,40,2,ok
2027-01-05,bay-2,1920,nvme,3,0,ok
