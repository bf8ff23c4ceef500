photo 16 whole squares, best 10: 10 matches, 12376734206614477957
photo 16 whole squares, to 2275: 301 matches, 5873383064044492997
photo 16 whole correlation, best 10: 10 matches, 10497246879996422666
photo 16 whole correlation, from 0.449: 300 matches, 11387702834702601430
photo 16 round squares, best 10: 10 matches, 17749533124710536566
photo 16 round squares, to 1707: 300 matches, 15291670912272891227
photo 16 round correlation, best 10: 10 matches, 1051892502254836525
photo 16 round correlation, from 0.670: 300 matches, 15023305442113701463
photo 16 ragged squares, best 10: 10 matches, 17609679019410490957
photo 16 ragged squares, to 1277: 300 matches, 6928190443265083000
photo 16 ragged correlation, best 10: 10 matches, 1514418040558491704
photo 16 ragged correlation, from 0.454: 300 matches, 5615260670522200972
photo 48 whole squares, best 10: 10 matches, 12585885712681786143
photo 48 whole squares, to 76700: 300 matches, 2273395545926933927
photo 48 whole correlation, best 10: 10 matches, 375368982965697453
photo 48 whole correlation, from 0.806: 300 matches, 16334270904974518184
photo 48 round squares, best 10: 10 matches, 13334187791176744807
photo 48 round squares, to 47942: 300 matches, 542711187845075690
photo 48 round correlation, best 10: 10 matches, 907364089920217696
photo 48 round correlation, from 0.871: 300 matches, 10804986785071442198
photo 48 ragged squares, best 10: 10 matches, 16228022966315827686
photo 48 ragged squares, to 72107: 300 matches, 7655681247785518871
photo 48 ragged correlation, best 10: 10 matches, 15839580137366372183
photo 48 ragged correlation, from 0.896: 300 matches, 6232179250057347710
photo 128 whole squares, best 10: 10 matches, 12252736785966951017
photo 128 whole squares, to 20279253: 292 matches, 2880114501858922739
photo 128 whole correlation, best 10: 10 matches, 3989738875385790802
photo 128 whole correlation, from 0.563: 292 matches, 14227544942327824243
photo 128 round squares, best 10: 10 matches, 4193606931770935774
photo 128 round squares, to 9718799: 292 matches, 11376257969388117696
photo 128 round correlation, best 10: 10 matches, 9499497293917291003
photo 128 round correlation, from 0.685: 292 matches, 1225381324619041399
photo 128 ragged squares, best 10: 10 matches, 9775347523165265312
photo 128 ragged squares, to 6091634: 292 matches, 15154971157837967413
photo 128 ragged correlation, best 10: 10 matches, 11535860625350944349
photo 128 ragged correlation, from 0.677: 292 matches, 8908081684792963272
heat 16 whole squares, best 10: 10 matches, 1335827561047940740
heat 16 whole squares, to 29: 300 matches, 695743048047930472
heat 16 whole correlation, best 10: 10 matches, 7587717914601227765
heat 16 whole correlation, from 0.986: 300 matches, 1565252320609070335
heat 16 round squares, best 10: 10 matches, 5061208749208878858
heat 16 round squares, to 7: 300 matches, 4425981259689264608
heat 16 round correlation, best 10: 10 matches, 12456463075519610522
heat 16 round correlation, from 0.975: 300 matches, 325055917757773877
heat 16 ragged squares, best 10: 10 matches, 9028977296619665703
heat 16 ragged squares, to 9: 300 matches, 6099462211441615574
heat 16 ragged correlation, best 10: 10 matches, 2206453601759464671
heat 16 ragged correlation, from 0.978: 300 matches, 10082091963037086921
heat 48 whole squares, best 10: 10 matches, 16084006168578455458
heat 48 whole squares, to 13571: 300 matches, 9374019010888304759
heat 48 whole correlation, best 10: 10 matches, 17112773867553053535
heat 48 whole correlation, from 0.922: 300 matches, 4472718038051095274
heat 48 round squares, best 10: 10 matches, 15837755392440283462
heat 48 round squares, to 11528: 300 matches, 18102239271959894853
heat 48 round correlation, best 10: 10 matches, 13361501217664636884
heat 48 round correlation, from 0.967: 300 matches, 12511362564050978236
heat 48 ragged squares, best 10: 10 matches, 5695140527545959037
heat 48 ragged squares, to 7808: 300 matches, 5694917270285683779
heat 48 ragged correlation, best 10: 10 matches, 5971439876434073355
heat 48 ragged correlation, from 0.849: 300 matches, 17009610811935552927
heat 128 whole squares, best 10: 10 matches, 9149938988546654791
heat 128 whole squares, to 1159348: 73 matches, 1199085477530521932
heat 128 whole correlation, best 10: 10 matches, 3070338928484982409
heat 128 whole correlation, from 0.862: 73 matches, 17361696190856911541
heat 128 round squares, best 10: 10 matches, 715851169451264402
heat 128 round squares, to 303112: 73 matches, 9396194950643887732
heat 128 round correlation, best 10: 10 matches, 3970925162478919061
heat 128 round correlation, from 0.902: 73 matches, 13670054101437509331
heat 128 ragged squares, best 10: 10 matches, 17145535886730419059
heat 128 ragged squares, to 189529: 73 matches, 15335458954871652089
heat 128 ragged correlation, best 10: 10 matches, 7402788058561231293
heat 128 ragged correlation, from 0.874: 73 matches, 15096228444659941977
tiles 0: 5 by 5, 3 wrong: 439501 matches, 16043226842047545059
tiles 1: 5 by 5, 0 wrong: 98 matches, 4656859946102021961
tiles 2: 6 by 8, 1 wrong: 193 matches, 1246731356531004660
tiles 3: 6 by 6, 2 wrong: 276 matches, 14524723368942670437
tiles 4: 7 by 7, 0 wrong: 125 matches, 10497716605768596447
tiles 5: 7 by 7, 1 wrong: 201 matches, 11189759491930628961
tiles 6: 8 by 8, 2 wrong: 256 matches, 3702055142885468293
tiles 7: 9 by 5, 3 wrong: 280 matches, 7684086714695504222
tiles 8: 9 by 9, 1 wrong: 224 matches, 4254266156222134400
tiles 9: 10 by 10, 2 wrong: 258 matches, 17638184530811508998
tiles 10: 10 by 10, 3 wrong: 280 matches, 17723176685269684444
tiles 11: 11 by 11, 0 wrong: 91 matches, 15986195777873363930
tiles 12: 11 by 16, 2 wrong: 11307 matches, 4012276760308275255
tiles 13: 12 by 12, 3 wrong: 267 matches, 6782627743417623205
tiles 14: 13 by 13, 0 wrong: 113 matches, 1010022643393774401
tiles 15: 13 by 13, 1 wrong: 218 matches, 14304751123844460769
tiles 16: 14 by 14, 3 wrong: 35305 matches, 536044435167486954
tiles 17: 14 by 10, 0 wrong: 124 matches, 7425917905343596450
tiles 18: 15 by 15, 1 wrong: 213 matches, 6885683073097337209
tiles 19: 16 by 16, 2 wrong: 279 matches, 4604066182493832920
partly_seen 0% missing, squares: 10 matches, 2171748193126388601
partly_seen 0% missing, correlation: 10 matches, 10142571854942494293
partly_seen 1% missing, squares: 10 matches, 5366238390702890720
partly_seen 1% missing, correlation: 10 matches, 5727089270116893157
partly_seen cut rooms: 342 matches, 15095941173289291928
left_out photo squares, less 0: 10 matches, 225076839153364002
left_out photo squares, less 1: 10 matches, 13813016945497570913
left_out photo squares, less 48: 10 matches, 6057876850194929442
left_out photo correlation, less 0: 10 matches, 4846401862331210667
left_out photo correlation, less 1: 10 matches, 17323245209023289148
left_out photo correlation, less 48: 10 matches, 7509128122383113801
left_out heat squares, less 0: 10 matches, 2171748193126388601
left_out heat squares, less 1: 10 matches, 8371844709731726863
left_out heat squares, less 48: 10 matches, 15045382523072826118
left_out heat correlation, less 0: 10 matches, 10142571854942494293
left_out heat correlation, less 1: 10 matches, 14076049009477454706
left_out heat correlation, less 48: 10 matches, 8239491326982620395
left_out rooms, less 0: 256 matches, 3702055142885468293
left_out rooms, less 1: 255 matches, 15016554884488785553
left_out rooms, less 48: 208 matches, 13258472774703310929
unusual_inputs 1000 of 12 by 12, squares: 2 matches, 2229155829183380186
unusual_inputs 1000 of 12 by 12, correlation: 1 matches, 12118642725342071690
unusual_inputs 100 of 60 by 60, squares: 1 matches, 707415556665493213
unusual_inputs 100 of 60 by 60, correlation: 1 matches, 12118642725342071690
unusual_inputs 10 of 200 by 200, squares: 1 matches, 707415556665493213
unusual_inputs 10 of 200 by 200, correlation: 1 matches, 12118642725342071690
unusual_inputs noise, squares: 10 matches, 12714756291937699244
unusual_inputs noise, correlation: 10 matches, 905694655528158003
unusual_inputs flat, squares: 10 matches, 43481231951237598
unusual_inputs flat, correlation: 0 matches, 0
unusual_inputs half flat, squares: 10 matches, 7113833017249769549
unusual_inputs half flat, correlation: 10 matches, 5799819680723769106
unusual_inputs stripes, squares: 10 matches, 12459183532635911107
unusual_inputs stripes, correlation: 10 matches, 4930771851757870881
unusual_inputs gaps, squares: 10 matches, 12574095494036766723
unusual_inputs gaps, correlation: 10 matches, 4454876469485019484
unusual_inputs spikes, squares: 10 matches, 10942457819608473220
unusual_inputs spikes, correlation: 10 matches, 8450437917332018469
unusual_inputs vast, squares: 10 matches, 4784125721694591043
unusual_inputs vast, correlation: 10 matches, 2927109834112441323
unusual_inputs 2 by 2, squares: 10 matches, 13167536423507809149
unusual_inputs 2 by 2, correlation: 10 matches, 14958989985369969767
unusual_inputs 300 by 3, squares: 10 matches, 658388766971715284
unusual_inputs 300 by 3, correlation: 10 matches, 2343925840560143666
unusual_inputs nearly all, squares: 1 matches, 707415556665493213
unusual_inputs nearly all, correlation: 1 matches, 12118642725342071690
unusual_inputs sieve, squares: 10 matches, 10387720388612812717
unusual_inputs sieve, correlation: 10 matches, 7040038307264415814
unusual_inputs exact copies: 1 matches, 707415556665493213
unusual_inputs loose limit: 3480 matches, 6855146397998902821
unusual_inputs every overlap: 19302 matches, 2128902197130862256
unusual_inputs 1000 of 12 by 12, mismatches: 0 matches, 0
unusual_inputs 100 of 60 by 60, mismatches: 0 matches, 0
unusual_inputs 10 of 200 by 200, mismatches: 0 matches, 0
unusual_inputs best 10 stamps: 10 matches, 4533850927345891442
unusual_inputs first single tile: 1 matches, 0
unusual_inputs every single tile: 1298083 matches, 5338970312405778017
unusual_inputs narrow: 2 matches, 16010647027078328207
unusual_inputs words: 13 matches, 15686150887971667850
