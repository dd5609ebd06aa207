name,phase,amps,surge,kind,real_surge
Bakery,A,10,30,shop,50
Water pumps,A,10,30,pumps,60
