ingredient,unit,form,bare_unit,density,piece_weight,yield_percent
chickpeas,kg,solid,g,,,
olive oil,l,liquid,,0.91,,
cream,l,liquid,,,,
brisket,kg,solid,,,,80
lemons,ct,,ct,,100-125g,
