{"list":{"holder":"Tyne Sinfonia","home":"UK","currency":"GBP","items":[[1,{"description":"Violin, J.B. Vuillaume, Paris 1855","weight":0.450,"value":185000.00}],[2,{"description":"Violin, G. Gagliano, Naples 1790","weight":0.420,"value":140000.00}],[3,{"description":"Violin, R. Hargrave, 1998","weight":0.440,"value":28000.00}],[4,{"description":"Violin, P. Beare, 2011","weight":0.430,"value":24000.00}],[5,{"description":"Viola, W.E. Hill & Sons, London 1912","weight":0.610,"value":32000.00}],[6,{"description":"Cello, T. Dodd, London 1800","weight":2.900,"value":96000.00}],[7,{"description":"Cello, K. Becker, 2004","weight":3.100,"value":31000.00}],[8,{"description":"Double bass, J. Lott, London 1840","weight":11.500,"value":78000.00}],[9,{"description":"Bass stool","weight":6.200,"value":240.00}],[10,{"description":"Flute, Powell, no. 14022","weight":0.480,"value":14500.00}],[11,{"description":"Oboe, Lorée, no. TR41","weight":0.700,"value":7800.00}],[12,{"description":"Clarinet in A, Buffet, no. 702118","weight":0.850,"value":4900.00}],[13,{"description":"Bassoon, Heckel, no. 12873","weight":3.400,"value":46000.00}],[14,{"description":"Horn, Alexander 103, no. 21540","weight":2.600,"value":9800.00}],[15,{"description":"Trumpet in C, Bach, no. 688120","weight":1.100,"value":3400.00}],[16,{"description":"Timpano 29 inch, Adams","weight":52.000,"value":5600.00}],[17,{"description":"Timpano 26 inch, Adams","weight":47.000,"value":5200.00}],[18,{"description":"Harp, Lyon & Healy 23, no. 14480","weight":37.000,"value":34000.00}],[19,{"description":"Music stands, 24","weight":61.500,"value":1680.00}],[20,{"description":"Conductor's podium","weight":28.000,"value":950.00}],[21,{"description":"Flight case for the violins","weight":44.000,"value":1250.00}],[22,{"description":"Scores and parts","weight":31.250,"value":2100.50}]]},"crossings":[{"border":{"date":"2027-03-01","from":"UK","to":"France"},"declarations":[{"vehicle":{"name":"NX21 ORC","mode":"truck"},"items":[6,7,8,9,10,11,12,13,14,15,16,17,18,19,20,22],"packing":[[6,"Cellos"],[7,"Cellos"],[8,"Bass"],[9,"Bass"],[10,"Winds"],[11,"Winds"],[12,"Winds"],[13,"Winds"],[14,"Brass"],[15,"Brass"],[16,"Timpani"],[17,"Timpani"],[18,"Harp"],[19,"Stage"],[20,"Stage"]]},{"vehicle":{"name":"AF 1281","mode":"air"},"items":[1,2,3,4,5,21],"packing":[[1,"Violins"],[2,"Violins"],[3,"Violins"],[4,"Violins"],[5,"Violins"],[21,"Violins"]]}],"notes":[]},{"border":{"date":"2027-03-04","from":"France","to":"Spain"},"declarations":[{"vehicle":{"name":"NX21 ORC","mode":"truck"},"items":[1,2,3,4,5,6,7,8,9,10,11,12,14,15,16,17,18,19,20,21,22],"packing":[[1,"Violins"],[2,"Violins"],[3,"Violins"],[4,"Violins"],[5,"Violins"],[6,"Cellos"],[7,"Cellos"],[8,"Bass"],[9,"Bass"],[10,"Winds"],[11,"Winds"],[12,"Winds"],[14,"Brass"],[15,"Brass"],[16,"Timpani"],[17,"Timpani"],[18,"Harp"],[19,"Stage"],[20,"Stage"],[21,"Violins"],[22,"Stage"]]}],"notes":[[13,"being mended"]]}],"packing":[[1,"Violins"],[2,"Violins"],[3,"Violins"],[4,"Violins"],[5,"Violins"],[6,"Cellos"],[7,"Cellos"],[8,"Bass"],[9,"Bass"],[10,"Winds"],[11,"Winds"],[12,"Winds"],[13,"Winds"],[14,"Brass"],[15,"Brass"],[16,"Timpani"],[17,"Timpani"],[18,"Harp"],[19,"Stage"],[20,"Stage"],[21,"Violins"],[22,"Stage"]],"form":{"vehicles":{"NX21 ORC":"truck","AF 1281":"air"},"loads":{},"exceptions":[]}}