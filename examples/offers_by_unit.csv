ingredient,supplier,pack,price,per
olive oil,Harbor,4x5l,8.00,kg
olive oil,Valley,1/35#,122.00,case
cream,Harbor,12/32oz,18.00,gal
brisket,Harbor,4x12-16lb,4.89,lb
brisket,Valley,4x5kg,240.00,
