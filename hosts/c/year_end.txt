Tenant       Charge  Advances   Balance
Bakery      1130000   1200000    -70000
Bookshop    2128424   1800000    328424
Izakaya     2095000   2400000   -305000

The landlord absorbs 696576 yen:
   696575 for vacant units
        0 that no shop used
        1 from rounding
