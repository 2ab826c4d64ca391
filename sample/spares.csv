site,serial,capacity_gb,interface
ams,SP-101,4000,sata
ams,SP-102,1920,nvme
fra,SP-201,4000,sata
