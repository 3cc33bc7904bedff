number,description,weight,value,case
1,"Violin, J.B. Vuillaume, Paris 1855",0.45,185000,Violins
2,"Violin, G. Gagliano, Naples 1790",0.42,140000,Violins
3,"Violin, R. Hargrave, 1998",0.44,28000,Violins
4,"Violin, P. Beare, 2011",0.43,24000,Violins
5,"Viola, W.E. Hill & Sons, London 1912",0.61,32000,Violins
6,"Cello, T. Dodd, London 1800",2.9,96000,Cellos
7,"Cello, K. Becker, 2004",3.1,31000,Cellos
8,"Double bass, J. Lott, London 1840",11.5,78000,Bass
9,Bass stool,6.2,240,Bass
10,"Flute, Powell, no. 14022",0.48,14500,Winds
11,"Oboe, Lorée, no. TR41",0.7,7800,Winds
12,"Clarinet in A, Buffet, no. 702118",0.85,4900,Winds
13,"Bassoon, Heckel, no. 12873",3.4,46000,Winds
14,"Horn, Alexander 103, no. 21540",2.6,9800,Brass
15,"Trumpet in C, Bach, no. 688120",1.1,3400,Brass
16,"Timpano 29 inch, Adams",52,5600,Timpani
17,"Timpano 26 inch, Adams",47,5200,Timpani
18,"Harp, Lyon & Healy 23, no. 14480",37,34000,Harp
19,"Music stands, 24",61.5,1680,Stage
20,Conductor's podium,28,950,Stage
21,Flight case for the violins,44,1250,Violins
22,Scores and parts,31.25,2100.50,
