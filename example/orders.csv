order,buyer,variety,length_cm,quantity,unit,confirmed_stems,shipment
A-101,Blumen Meyer,Lily Siberia,90,9,buckets,,
A-101,Blumen Meyer,Rose Red Naomi,50,1800,stems,,
A-101,Blumen Meyer,Tulip Strong Gold,40,8,bunches,,
A-102,Fleurs Dupont,Rose Avalanche,60,1700,stems,,
A-102,Fleurs Dupont,Gerbera Kimsey,45,195,stems,200,
A-103,Nordic Flora,Chrysanthemum Baltica,70,12,buckets,,Oslo
A-104,Nordic Flora,Rose Avalanche,60,6,buckets,,Oslo
A-104,Nordic Flora,Tulip Strong Gold,40,72,bunches,,Oslo
