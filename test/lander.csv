deck,kind,old,new,change,joined_deck,joined_old
deck,point,1,1,kept,,
deck,point,2,2,kept,,
deck,point,3,3,kept,,
deck,point,4,4,kept,,
deck,point,5,5,kept,,
deck,point,6,6,kept,,
deck,point,7,7,kept,,
deck,point,8,8,kept,,
deck,point,9,9,kept,,
deck,element,1,1,kept,,
deck,element,2,2,kept,,
deck,element,3,3,kept,,
deck,element,4,4,kept,,
deck,property,1,1,kept,,
deck,material,1,1,kept,,
deck,load,1,1,kept,,
deck,load,2,2,kept,,
deck,load,10,10,kept,,
deck,constraint,1,1,kept,,
legs,point,1,9,joined,deck,9
legs,point,2,7,joined,deck,7
legs,point,3,1,joined,deck,1
legs,point,4,3,joined,deck,3
legs,point,9,21,renumbered,,
legs,point,10,10,kept,,
legs,point,11,11,kept,,
legs,point,12,12,kept,,
legs,element,101,101,kept,,
legs,element,102,102,kept,,
legs,element,103,103,kept,,
legs,element,104,104,kept,,
legs,property,1,2,renumbered,,
legs,material,1,2,renumbered,,
legs,frame,1,1,kept,,
legs,load,2,1,joined,deck,1
legs,load,7,2,joined,deck,2
legs,constraint,1,1,joined,deck,1
tanks,point,1,5,joined,deck,5
tanks,point,2,22,renumbered,,
tanks,point,20,20,kept,,
tanks,element,1,203,renumbered,,
tanks,element,201,201,kept,,
tanks,element,202,202,kept,,
tanks,load,1,1,joined,deck,1
