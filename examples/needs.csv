ingredient,need
chickpeas,10kg
olive oil,30l
brisket,18-21kg
lemons,20dz
