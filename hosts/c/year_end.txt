Tenant        Share  Excluded  Over cap    Charge  Advances   Balance
Bakery      1310000    365000         0    945000   1200000   -255000
Bookshop    2542807         0    617807   1925000   1800000    125000
Izakaya     2215000         0         0   2215000   2400000   -185000

The landlord absorbs 1815000 yen:
   832191 for vacant units
   365000 that leases exclude
   617807 above caps
        0 that no shop used
        2 from rounding
