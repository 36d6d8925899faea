name,spacing,density,crown
English oak,6,90,11
Silver birch,2.5,380,5.5
Scots pine,3.5,240,7
Beech,5,130,9.5
Hazel,1.8,600,4
