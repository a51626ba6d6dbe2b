order,buyer,variety,length_cm,quantity,unit,confirmed_stems
A-101,Blumen Meyer,Lily Siberia,90,9,buckets,
A-101,Blumen Meyer,Rose Red Naomi,50,1800,stems,
A-101,Blumen Meyer,Tulip Strong Gold,40,8,bunches,
A-102,Fleurs Dupont,Rose Avalanche,60,1700,stems,
A-102,Fleurs Dupont,Gerbera Kimsey,45,195,stems,200
