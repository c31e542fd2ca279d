Tenant       Charge  Advances   Balance
Bakery       730000   1200000   -470000
Bookshop    1375000   1800000   -425000
Izakaya     1095000   2400000  -1305000

The landlord absorbs 450000 yen:
   450000 for vacant units
        0 that no shop used
        0 from rounding
