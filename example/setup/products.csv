variety,length_cm,stems_per_bunch,bunches_per_bucket
Rose Red Naomi,50,20,5
Rose Red Naomi,70,10,8
Rose Avalanche,60,10,8
Lily Siberia,90,10,4
Chrysanthemum Baltica,70,5,16
Gerbera Kimsey,45,10,5
Tulip Strong Gold,40,50,8
