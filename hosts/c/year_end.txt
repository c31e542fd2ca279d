Tenant        Share  Excluded  Over cap    Charge  Advances   Balance
Bakery      1130000    365000         0    765000   1200000   -435000
Bookshop    2128424         0    203424   1925000   1800000    125000
Izakaya     2095000         0         0   2095000   2400000   -305000

The landlord absorbs 1265000 yen:
   696575 for vacant units
   365000 that leases exclude
   203424 above caps
        0 that no shop used
        1 from rounding
