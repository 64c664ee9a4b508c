arrival_us,sensor,event_us,w,x,y,z
8499,wrist,2567,-0.36243,0.67941,-0.44668,0.45555
17551,shoulder,1949,0.99999,0.00121,0.00402,0.00205
27158,elbow,7287,0.34707,0.73182,-0.44696,0.37975
36843,shoulder,23612,0.99840,0.01467,0.04865,0.02482
42779,wrist,37892,-0.29978,0.69545,-0.45722,0.46630
46146,elbow,29824,0.31775,0.73988,-0.45189,0.38393
61750,elbow,52573,0.29458,0.74570,-0.45544,0.38695
65960,shoulder,44034,0.99448,0.02722,0.09028,0.04606
71821,shoulder,64237,0.98840,0.03940,0.13067,0.06666
77561,wrist,73983,-0.21303,0.71224,-0.46826,0.47756
89918,elbow,77709,0.27706,0.74978,-0.45793,0.38907
99142,shoulder,84400,0.98032,0.05121,0.16984,0.08665
107877,elbow,104091,0.26823,0.75173,-0.45912,0.39008
114232,shoulder,105844,0.96977,0.06330,0.20992,0.10710
133467,elbow,127225,0.26873,0.75162,-0.45906,0.39002
145654,wrist,141407,-0.00259,0.72897,-0.47926,0.48878
169083,shoulder,146184,0.94566,0.08435,0.27973,0.14271
175436,elbow,154598,0.27926,0.74928,-0.45763,0.38881
187195,wrist,176356,0.12049,0.72366,-0.47577,0.48522
187525,shoulder,167304,0.93152,0.09434,0.31287,0.15962
189675,elbow,179608,0.29804,0.74486,-0.45493,0.38652
209835,shoulder,187682,0.91740,0.10323,0.34237,0.17466
220552,elbow,203864,0.32418,0.73818,-0.45085,0.38305
221122,shoulder,208834,0.90265,0.11164,0.37025,0.18889
225614,wrist,208481,0.23405,0.70873,-0.46595,0.47521
235739,elbow,228168,0.35757,0.72873,-0.44508,0.37815
251378,wrist,241364,0.34467,0.68431,-0.44989,0.45883
251911,wrist,108876,-0.11047,0.72451,-0.47633,0.48579
252172,shoulder,229141,0.88878,0.11889,0.39429,0.20115
253070,shoulder,248603,0.87611,0.12506,0.41475,0.21159
266146,elbow,251286,0.39529,0.71677,-0.43777,0.37194
281035,elbow,275687,0.44043,0.70057,-0.42788,0.36353
284479,wrist,273036,0.44096,0.65427,-0.43015,0.43869
284824,shoulder,267634,0.86458,0.13035,0.43228,0.22054
301226,shoulder,289054,0.85296,0.13540,0.44905,0.22909
315891,elbow,300053,0.48978,0.68032,-0.41551,0.35303
316452,wrist,307558,0.53038,0.61799,-0.40630,0.41437
323782,shoulder,309350,0.84354,0.13932,0.46203,0.23572
338764,shoulder,328279,0.83636,0.14220,0.47159,0.24059
344227,elbow,324454,0.54217,0.65568,-0.40046,0.34024
349404,shoulder,127547,0.95738,0.07492,0.24848,0.12676
355696,wrist,341977,0.60088,0.58270,-0.38309,0.39070
355736,shoulder,346393,0.83109,0.14426,0.47844,0.24409
360309,elbow,349111,0.59666,0.62620,-0.38246,0.32494
382140,wrist,377426,0.65307,0.55205,-0.36294,0.37015
384897,shoulder,367175,0.82710,0.14580,0.48353,0.24668
387285,elbow,375125,0.65417,0.59019,-0.36047,0.30626
402531,shoulder,387342,0.82541,0.14644,0.48565,0.24777
408580,elbow,399929,0.70747,0.55149,-0.33683,0.28617
421738,wrist,409682,0.68274,0.53264,-0.35018,0.35714
424373,shoulder,407964,0.82597,0.14623,0.48496,0.24741
431085,elbow,425904,0.76016,0.50701,-0.30966,0.26309
433270,shoulder,427032,0.82851,0.14526,0.48173,0.24577
455265,wrist,444127,0.69622,0.52328,-0.34403,0.35086
461007,shoulder,447587,0.83338,0.14337,0.47548,0.24257
471876,elbow,450533,0.80596,0.46192,-0.28212,0.23970
490735,wrist,476089,0.69223,0.52608,-0.34587,0.35274
491641,shoulder,485513,0.84772,0.13760,0.45633,0.23281
496611,elbow,474904,0.84646,0.41549,-0.25376,0.21560
511746,elbow,498714,0.88085,0.36941,-0.22562,0.19169
517865,shoulder,506559,0.85830,0.13311,0.44145,0.22521
525077,wrist,510394,0.67016,0.54106,-0.35571,0.36278
542275,elbow,525280,0.91294,0.31845,-0.19450,0.16525
548949,shoulder,526762,0.86991,0.12794,0.42430,0.21647
560584,wrist,542865,0.63185,0.56502,-0.37147,0.37885
568843,elbow,551742,0.93841,0.26961,-0.16467,0.13991
582873,elbow,577061,0.95715,0.22596,-0.13801,0.11725
585542,wrist,573586,0.57961,0.59404,-0.39055,0.39830
588574,shoulder,565847,0.89527,0.11557,0.38327,0.19553
594030,shoulder,585013,0.90852,0.10839,0.35945,0.18338
606205,elbow,599585,0.96972,0.19058,-0.11640,0.09890
617478,shoulder,606932,0.92382,0.09931,0.32934,0.16802
621278,wrist,607885,0.50305,0.63002,-0.41420,0.42243
627891,elbow,622306,0.97904,0.15892,-0.09706,0.08246
631695,shoulder,465853,0.83947,0.14096,0.46749,0.23850
645878,wrist,639888,0.41546,0.66308,-0.43594,0.44460
646469,shoulder,625485,0.93655,0.09093,0.30157,0.15385
658437,shoulder,646964,0.95063,0.08050,0.26696,0.13619
660504,shoulder,545705,0.88182,0.12233,0.40570,0.20698
673488,shoulder,667687,0.96319,0.06974,0.23127,0.11799
689389,wrist,675102,0.30419,0.69443,-0.45655,0.46562
692942,elbow,672314,0.99069,0.10622,-0.06487,0.05512
698109,shoulder,688933,0.97461,0.05808,0.19262,0.09827
718169,wrist,706310,0.19669,0.71473,-0.46990,0.47923
721792,elbow,698994,0.99349,0.08886,-0.05427,0.04611
729962,elbow,725487,0.99479,0.07958,-0.04861,0.04130
732273,shoulder,709795,0.98408,0.04611,0.15291,0.07801
738636,shoulder,728827,0.99095,0.03481,0.11546,0.05890
743519,wrist,738922,0.08084,0.72659,-0.47769,0.48718
768596,elbow,750543,0.99496,0.07828,-0.04781,0.04062
773479,shoulder,749980,0.99641,0.02195,0.07280,0.03714
774462,wrist,769278,-0.02504,0.72874,-0.47911,0.48863
785020,shoulder,769486,0.99927,0.00990,0.03282,0.01675
799228,elbow,776787,0.99409,0.08474,-0.05175,0.04397
800419,shoulder,790020,0.99994,-0.00288,-0.00954,-0.00487
815213,wrist,801086,-0.12871,0.72291,-0.47527,0.48472
815937,elbow,800908,0.99214,0.09761,-0.05962,0.05065
827616,shoulder,811689,0.99802,-0.01633,-0.05415,-0.02762
831963,elbow,824618,0.98879,0.11653,-0.07117,0.06047
847184,shoulder,831647,0.99392,-0.02857,-0.09475,-0.04834
855040,wrist,836920,-0.23093,0.70927,-0.46631,0.47557
860865,shoulder,849732,0.98836,-0.03946,-0.13086,-0.06676
869017,elbow,850197,0.98295,0.14349,-0.08764,0.07446
876421,wrist,872314,-0.31219,0.69254,-0.45531,0.46435
881353,elbow,649208,0.98657,0.12745,-0.07784,0.06614
884705,shoulder,868926,0.98071,-0.05071,-0.16818,-0.08580
886216,elbow,874534,0.97455,0.17494,-0.10684,0.09078
904540,elbow,899125,0.96247,0.21176,-0.12933,0.10988
906578,shoulder,887666,0.97166,-0.06132,-0.20337,-0.10375
914376,wrist,908951,-0.37257,0.67649,-0.44476,0.45359
926218,shoulder,906722,0.96109,-0.07166,-0.23765,-0.12124
951151,shoulder,927974,0.94799,-0.08257,-0.27383,-0.13970
955523,wrist,943494,-0.40599,0.66619,-0.43799,0.44669
960249,shoulder,946499,0.93574,-0.09149,-0.30340,-0.15479
975881,shoulder,965576,0.92263,-0.10005,-0.33180,-0.16927
988411,wrist,974241,-0.41613,0.66286,-0.43579,0.44445
991864,shoulder,986174,0.90825,-0.10854,-0.35996,-0.18364
1017966,wrist,1008708,-0.40543,0.66637,-0.43810,0.44681
1023074,elbow,1001376,0.85960,0.39873,-0.24352,0.20690
1025218,shoulder,1007970,0.89321,-0.11663,-0.38681,-0.19734
1043068,elbow,1024355,0.82331,0.44290,-0.27051,0.22983
1052172,shoulder,1029209,0.87916,-0.12361,-0.40995,-0.20914
1052290,wrist,1039564,-0.37615,0.67544,-0.44406,0.45288
1058287,shoulder,1050177,0.86625,-0.12960,-0.42981,-0.21928
1062052,elbow,1049441,0.77857,0.48970,-0.29909,0.25411
1081968,elbow,1072871,0.73261,0.53113,-0.32439,0.27561
1086600,wrist,1074885,-0.32024,0.69058,-0.45402,0.46304
1108345,elbow,1098299,0.67923,0.57270,-0.34978,0.29718
1108993,shoulder,1088519,0.84625,-0.13821,-0.45835,-0.23384
1120525,shoulder,1109973,0.83763,-0.14169,-0.46992,-0.23974
1122974,wrist,1106077,-0.25196,0.70546,-0.46380,0.47301
1144451,shoulder,1128315,0.83197,-0.14392,-0.47730,-0.24350
1147072,elbow,1124254,0.62239,0.61077,-0.37303,0.31693
1154506,wrist,1138030,-0.16554,0.71892,-0.47265,0.48204
1162117,shoulder,1148000,0.82778,-0.14554,-0.48266,-0.24624
1162294,elbow,1150280,0.56466,0.64402,-0.39334,0.33419
1184291,shoulder,1167858,0.82562,-0.14636,-0.48539,-0.24763
1184796,elbow,1175703,0.50926,0.67156,-0.41016,0.34848
1186776,wrist,1170744,-0.06299,0.72753,-0.47831,0.48781
1192591,shoulder,1188131,0.82561,-0.14637,-0.48541,-0.24764
1211657,elbow,1198318,0.46215,0.69199,-0.42264,0.35908
1214738,wrist,1206785,0.06094,0.72762,-0.47837,0.48787
1220226,shoulder,1206929,0.82758,-0.14561,-0.48292,-0.24637
1232638,elbow,1221679,0.41685,0.70929,-0.43321,0.36806
1241371,shoulder,1227419,0.83185,-0.14397,-0.47746,-0.24358
1254623,wrist,1240312,0.18006,0.71706,-0.47143,0.48079
1254672,elbow,1248050,0.37119,0.72457,-0.44254,0.37599
1278244,wrist,1274762,0.29930,0.69556,-0.45729,0.46638
1288677,elbow,1272947,0.33460,0.73534,-0.44912,0.38158
1289085,shoulder,1270375,0.84747,-0.13770,-0.45667,-0.23298
1312094,shoulder,1290550,0.85755,-0.13344,-0.44254,-0.22577
1313707,wrist,1308988,0.40818,0.66548,-0.43752,0.44621
1319802,elbow,1299620,0.30353,0.74351,-0.45410,0.38581
1319971,shoulder,1069259,0.85563,-0.13426,-0.44527,-0.22717
1335150,shoulder,1311981,0.86980,-0.12799,-0.42447,-0.21655
1335411,shoulder,1330959,0.88172,-0.12238,-0.40585,-0.20705
1342690,elbow,1324526,0.28287,0.74845,-0.45712,0.38838
1346315,wrist,1340546,0.49574,0.63309,-0.41622,0.42449
1358727,shoulder,1351008,0.89511,-0.11565,-0.38355,-0.19568
1367448,elbow,1349027,0.27092,0.75114,-0.45877,0.38977
1375464,shoulder,1370727,0.90874,-0.10826,-0.35904,-0.18317
1382205,elbow,1373863,0.26757,0.75187,-0.45921,0.39015
1387386,wrist,1371872,0.56786,0.60004,-0.39449,0.40233
1403023,shoulder,1389210,0.92165,-0.10065,-0.33381,-0.17030
1417208,elbow,1399951,0.27363,0.75054,-0.45840,0.38946
1419929,shoulder,1249362,0.83876,-0.14124,-0.46842,-0.23897
1421778,shoulder,1407289,0.93411,-0.09260,-0.30710,-0.15668
1425106,wrist,1407290,0.63014,0.56603,-0.37214,0.37953
1434962,shoulder,1428941,0.94845,-0.08221,-0.27264,-0.13909
1435311,elbow,1426720,0.28988,0.74682,-0.45613,0.38753
1445565,wrist,1438033,0.66744,0.54284,-0.35689,0.36398
1458006,elbow,1450513,0.31251,0.74124,-0.45272,0.38464
1465397,shoulder,1450828,0.96188,-0.07094,-0.23526,-0.12002
1477239,shoulder,1469073,0.97194,-0.06102,-0.20236,-0.10324
1479525,wrist,1469050,0.68962,0.52790,-0.34707,0.35396
1496757,shoulder,1490623,0.98217,-0.04877,-0.16174,-0.08252
1499050,elbow,1477305,0.34654,0.73197,-0.44706,0.37983
