Reservations:
SITE  DRIVE  GB    INTERFACE  STATUS                            SPARE   FROM
lon   bay-7  4000  sata       failed on 2027-01-06              SP-201  fra
ams   bay-1  4000  sata       predicted 6 days from 2027-01-05  SP-101  ams

Shortfalls (uncovered drives):
SITE  DRIVE  GB    INTERFACE  STATUS
fra   bay-1  4000  sata       predicted 45 days from 2027-01-04

To order:
SITE  GB    INTERFACE  COUNT
fra   4000  sata       1

Spares: 3 on hand, 2 reserved, 1 free
