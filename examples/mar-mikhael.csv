name,phase,amps,surge,kind,priority,real_amps,real_surge,fault
Clinic,A,18,36,clinic,high,,,
Pharmacy,B,8,20,shop,high,,18,
Water pumps,C,14,56,pumps,high,,,
Care home,B,16,34,homes,high,,40,lost_reply
Bakery,C,15,35,shop,,,30,
Butcher,A,10,30,shop,,,26,
Grocer,B,9,25,shop,,8,21,
Ice cream parlor,C,8,24,shop,low,,20,
Barber,A,3,5,shop,low,,4,
Print shop,B,6,12,workshop,low,,,jammed
Carpenter,C,10,32,workshop,low,,,
Garage,A,8,20,workshop,low,14,26,
School,B,12,18,school,,,,
Church hall,C,5,8,school,low,,,mute
Hotel lift,A,30,140,lift,low,,,
Saab building,A,14,30,homes,,,36,
Khoury building,B,13,28,homes,,,33,
Haddad building,C,15,32,homes,,,38,
Nassar building,A,12,26,homes,,11,30,lost_order
Aoun building,B,11,24,homes,,,28,
Sarkis building,C,12,26,homes,,,31,
Boyajian building,A,10,22,homes,,,26,
Itani building,B,10,22,homes,,,25,
Hamdan building,C,9,20,homes,,,24,
Fakhoury building,A,9,20,homes,,,23,
Chamoun building,B,8,18,homes,,,21,
Daher building,C,8,18,homes,,7,20,
Mansour building,A,8,18,homes,,,21,
Tabet building,B,7,16,homes,,,19,
Kassab building,C,7,16,homes,,,18,
Rizk house,A,5,12,homes,,,14,
Salameh house,B,5,12,homes,,,14,
Ghanem house,C,4,10,homes,,,12,
Zein house,A,4,10,homes,,,11,no_meter
Matar house,B,4,10,homes,,,12,
Awad house,C,3,8,homes,,,9,
