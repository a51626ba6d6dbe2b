buyer,tolerance_percent
Blumen Meyer,10
Fleurs Dupont,5
Nordic Flora,0
