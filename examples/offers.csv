ingredient,supplier,pack,price
chickpeas,Harbor,4/6x400g (dr 240g),21.60
chickpeas,Valley,6 x 2.5 kg (drained 1.5kg),29.70
olive oil,Harbor,4x5l,148.00
olive oil,Valley,1/35#,122.00
cream,Harbor,12/32oz,54.00
brisket,Harbor,2x4.5-5.5kg,99.00
brisket,Valley,4x5kg,212.00
lemons,Harbor,1x115,41.40
lemons,Valley,10kg,27.20
