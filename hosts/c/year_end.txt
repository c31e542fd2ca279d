Tenant        Share  Excluded  Over cap    Charge  Advances   Balance
Bakery      1319000    365000         0    954000   1200000   -246000
Bookshop    2542807         0    617807   1925000   1800000    125000
Izakaya     2227000         0         0   2227000   2400000   -173000

The landlord absorbs 1818000 yen:
   832191 for vacant units
   365000 that leases exclude
   617807 above caps
     3000 that no shop used
        2 from rounding
