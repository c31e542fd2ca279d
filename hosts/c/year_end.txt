Tenant        Share  Excluded  Over cap    Charge  Advances   Balance
Bakery      1451000    365000         0   1086000   1200000   -114000
Bookshop    2565409         0    640409   1925000   1800000    125000
Izakaya     2515000         0         0   2515000   2400000    115000

The landlord absorbs 1848000 yen:
   839588 for vacant units
   365000 that leases exclude
   640409 above caps
     3000 that no shop used
        3 from rounding
