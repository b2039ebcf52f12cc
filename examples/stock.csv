ingredient,have
chickpeas,5x400g (dr 240g)
olive oil,2x5l
brisket,4.5-5.5kg
brisket,2kg
lemons,250ct
