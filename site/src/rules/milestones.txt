teeth perch 10000 158136509923328 -394974.346232162 -61345.872238066004
teeth fathom 10000 42129938186240 -413444.5929663374 36585.09264167383
teeth fathom 20000 70773276409856 -363738.2388671122 58203.92985221165
teeth fathom 30000 141628238987264 -345739.74798765813 -27945.32561062604
teeth fathom 40000 166200671731712 -410249.18470003665 -82079.88240011162
teeth fathom 50000 194447128133632 -334697.87439223484 -125268.58268498955
teeth fathom 60000 227958744678400 -359894.4254253416 -187851.79627384956
teeth fathom 70000 271081407512576 -440630.84070396883 -205970.11977516336
teeth yard 10000 19927725506560 -483402.2414968975 44934.49372174619
teeth yard 20000 37625071140864 -433323.3762910792 42342.43268427443
teeth yard 30000 46774349725696 -407049.64939117327 63142.80928399791
teeth yard 40000 58262036676608 -387023.5126026448 89458.75154522873
teeth yard 50000 72081362386944 -360235.858709951 57895.577050301916
teeth yard 60000 93871744745472 -379463.75598458375 21055.397404596803
teeth yard 70000 131326275485696 -358530.728532605 -6632.948563376605
teeth yard 80000 147349005402112 -342637.11518906977 -48214.689418294576
teeth yard 90000 154256854220800 -388031.24304044177 -43782.92303266909
teeth yard 100000 168270275543040 -406150.5235401059 -89180.55799173882
teeth yard 110000 179684285349888 -389044.7695713658 -121744.51073829201
teeth yard 120000 188947489619968 -353176.4438626392 -118586.92918256126
teeth yard 130000 200697010192384 -316648.15466167266 -141145.8654021615
teeth yard 140000 214881106132992 -323483.76136918884 -180823.24890683376
teeth yard 150000 230171894349824 -365639.1475961616 -194858.04061714537
teeth yard 160000 244999698513920 -400129.60131224745 -173267.90189168198
teeth yard 170000 266227532431360 -435978.19263595477 -192888.44864206095
teeth yard 180000 281294051213312 -419028.1961413202 -226754.79493886934
teeth foot 10000 4212960264192 -482484.66203647264 75355.79625395265
teeth foot 20000 9152172654592 -494946.0680329616 67050.66935007773
teeth foot 30000 15151335997440 -486957.38026390487 61582.81415659527
teeth foot 40000 19174780829696 -481780.6738488257 46966.63239954958
teeth foot 50000 23781703680000 -475922.8322883591 37162.07488882878
teeth foot 60000 29315282501632 -463556.8939375491 32017.973510615466
teeth foot 70000 34250183147520 -450994.7167361652 42353.98918420712
teeth foot 80000 37025319223296 -436291.1478526344 48233.28775848383
teeth foot 90000 39616648314880 -428841.58343959315 35685.95104242666
teeth foot 100000 41515036442624 -416884.0993371951 33065.62514318216
teeth foot 110000 44135453032448 -410813.1406283104 45072.57165803726
teeth foot 120000 45842884984832 -402476.487431586 58051.82323709872
teeth foot 130000 48086856499200 -417533.8107331168 65633.5043620956
teeth foot 140000 50721076543488 -413879.1471323724 80635.77663597738
teeth foot 150000 52529589125120 -402267.17589516926 80132.56259202452
teeth foot 160000 56469357592576 -393757.1618931408 83864.94005437937
teeth foot 170000 59881172238336 -381530.4375588557 85142.6689923373
teeth foot 180000 64063933513728 -369886.85873025644 81856.71576170532
teeth foot 190000 66901061402624 -365424.9159992894 67608.9088165129
teeth foot 200000 69472480133120 -371209.98578159424 56682.148815171386
teeth foot 210000 73244107341824 -354467.92985148134 57070.49777056271
teeth foot 220000 77239752327168 -355294.52416465594 42151.735335699275
teeth foot 230000 82472029126656 -367487.06582709093 37961.767860948574
teeth foot 240000 86773992521728 -373449.40095470275 30175.791185973678
teeth foot 250000 95282909937664 -382901.5985711002 20941.145343751254
teeth foot 260000 104355625697280 -379749.1111843922 10421.035777363903
teeth foot 270000 114335787515904 -381119.77003847226 -4983.138826964044
teeth foot 280000 124213843197952 -369603.29020988225 -11230.685206983733
teeth foot 290000 131042807644160 -359225.11370665487 -6999.129677707428
teeth foot 300000 139891816005632 -348764.1783767248 -16815.50730809405
teeth foot 310000 142133889597440 -341005.3645250411 -27355.30854045283
teeth foot 320000 144001604780032 -332508.774697295 -34669.94233504467
teeth foot 330000 146294655942656 -344127.570632724 -44959.89367579355
teeth foot 340000 149360927047680 -353935.77733228554 -48523.471933460445
teeth foot 350000 151039370067968 -365021.2591962513 -54836.750264925286
teeth foot 360000 152388895768576 -371676.6037443524 -39021.00499446964
teeth foot 370000 153690228916224 -382125.3634873753 -43374.6231879169
teeth foot 380000 155301789564928 -387276.5428955498 -53525.91625734359
teeth foot 390000 158300079390720 -394756.56805421493 -63696.2672154153
teeth foot 400000 161498689175552 -402747.55896162597 -69758.14090643846
teeth foot 410000 166062192590848 -410884.9056667443 -81984.50229527891
teeth foot 420000 170743715332096 -397182.96125334554 -87148.90133744097
teeth foot 430000 173478435094528 -383773.7021892371 -91242.48401677753
teeth foot 440000 175069661757440 -383688.92578626995 -103574.78480589749
teeth foot 450000 177497408798720 -387908.4437499822 -114170.17730354329
teeth foot 460000 180507342012416 -383590.251826692 -125697.96773404395
teeth foot 470000 181606281117696 -381056.05649578775 -138585.7110977063
teeth foot 480000 183287662247936 -368966.72035376483 -135278.6760758799
teeth foot 490000 185620047593472 -357746.69980502577 -130511.92129869651
teeth foot 500000 189757158064128 -348506.31428551656 -116379.93180144622
teeth foot 510000 193550151057408 -338521.0833969537 -122857.677606402
teeth foot 520000 196969901326336 -325131.39010615036 -125534.09593615858
teeth foot 530000 198868998291456 -309973.78255708783 -129860.66674777777
teeth foot 540000 201105099194368 -318683.8407839466 -139636.53587123816
teeth foot 550000 203750547390464 -319231.5280261882 -152562.41539060193
teeth foot 560000 207266967977984 -321065.7662747088 -163618.3873176885
teeth foot 570000 211207432699904 -331942.44650097337 -168219.52256247977
teeth foot 580000 214744455708672 -322393.66682334733 -180880.29373853194
teeth foot 590000 219434643881984 -334375.9500638158 -188832.16214890615
teeth foot 600000 222872161222656 -341574.8111399297 -202128.68887370636
teeth foot 610000 226241865056256 -352056.5904500163 -190469.29336213888
teeth foot 620000 229678174437376 -362959.25501518394 -195689.10533311075
teeth foot 630000 232038409961472 -373383.74685795483 -186251.8432877264
teeth foot 640000 234558398136320 -377421.45621970657 -177913.132298145
teeth foot 650000 238594090336256 -384914.15610565396 -171579.1669702959
teeth foot 660000 243871061639168 -394980.1640463249 -173747.61006548768
teeth foot 670000 248007484243968 -407663.07528255065 -182165.79742775622
teeth foot 680000 253368106745856 -420164.1105939948 -171708.61730435188
teeth foot 690000 259659965399040 -429971.14156496926 -182675.55776046848
teeth foot 700000 264832834076672 -428385.4246835724 -195253.59130348318
teeth foot 710000 268711676084224 -440795.00243834127 -199175.36958942073
teeth foot 720000 271784943288320 -434834.46078444296 -206004.39240629485
teeth foot 730000 275270829342720 -431611.93007437646 -219643.74945205674
teeth foot 740000 279281766760448 -416168.9628576896 -220518.06440385847
gannet fathom 10000 105242066681856 -354689.90376000886 -319044.58550510975
gannet fathom 20000 197090881830912 -254209.88040312054 -349390.27081503684
gannet yard 10000 45611478941696 -356887.5598305084 -234518.21554995186
gannet yard 20000 92384813645824 -339304.5487088984 -297937.44574417465
gannet yard 30000 135888403169280 -334702.3901706102 -351686.63260871166
gannet yard 40000 174146864545792 -280264.6172932813 -389913.3639543399
gannet yard 50000 203341401423872 -238081.64346522055 -334723.92825436854
gannet yard 60000 250306331934720 -202313.91294525165 -379529.98754093144
gannet foot 10000 14450954338304 -400617.38798660284 -236296.98601371993
gannet foot 20000 24788303085568 -390468.0660359651 -223399.05337721153
gannet foot 30000 33817901400064 -369719.227965667 -218225.27521363512
gannet foot 40000 47674136985600 -361191.64926544146 -236815.65013801752
gannet foot 50000 61869809205248 -350725.5044349444 -259020.80782088276
gannet foot 60000 74912249151488 -336110.83948404976 -267899.3410876804
gannet foot 70000 85124641193984 -337241.46064983413 -284384.5253986444
gannet foot 80000 95951180005376 -347681.07341359556 -297280.0199555475
gannet foot 90000 105209015566336 -354663.5448855315 -318814.4402599936
gannet foot 100000 115396644438016 -366611.15410738287 -339010.85723353806
gannet foot 110000 129572519542784 -348434.91241909895 -349310.9074598692
gannet foot 120000 140173102809088 -334054.4895913694 -362927.0642878433
gannet foot 130000 150246814384128 -311228.5911117928 -370616.5055124545
gannet foot 140000 160243887636480 -303497.9517115333 -386200.6523313054
gannet foot 150000 169790257758208 -285368.3480286313 -392979.75176656217
gannet foot 160000 181316876238848 -266471.2923278319 -387441.68722036976
gannet foot 170000 190920322449408 -257428.6977959799 -370892.60044018336
gannet foot 180000 197040717955072 -253653.11526295127 -349732.0362884749
gannet foot 190000 201884283437056 -241056.0012784092 -334766.5171404802
gannet foot 200000 208914087936000 -221617.4099031174 -324418.50515133893
gannet foot 210000 221779763134464 -203096.29585729772 -336078.01013871864
gannet foot 220000 232319210225664 -193515.99236792873 -355839.390583931
gannet foot 230000 249708861718528 -203224.5345900847 -379715.25386722415
gannet foot 240000 263849638887424 -192719.6348016475 -396131.4971038932
gannet foot 250000 269761543929856 -173543.34177377037 -394426.1852383077
gannet foot 260000 279599317516288 -158559.58134765385 -401656.1037212152
loch fathom 10000 172375693852672 49177.88780841717 -367983.19710500474
loch yard 10000 94109175906304 -42655.036863299814 -494453.71004118153
loch yard 20000 171920561537024 47560.186047398456 -369203.4046304267
loch yard 30000 277425896292352 69271.52039199174 -239065.81409446232
loch foot 10000 33542620839936 -97319.3557303587 -391718.52296654985
loch foot 20000 66184372289536 -81632.36096184816 -446590.5274835885
loch foot 30000 93832418951168 -42232.82393939853 -493633.774620414
loch foot 40000 115945326510080 22408.97914272856 -484803.83201833506
loch foot 50000 144091857813504 43483.49916136175 -418578.03685847926
loch foot 60000 171625685188608 46582.89643182421 -370824.2134133486
loch foot 70000 212562494881792 20416.126689101617 -323606.14599865704
loch foot 80000 253922493071360 78430.05599537888 -300478.9144999466
loch foot 90000 277008747593728 67239.58419141421 -238347.704031044
marbles fathom 10000 217706053763072 301521.32188080734 -351826.4674716357
marbles yard 10000 117615800352768 164623.90724570028 -300873.40137496294
marbles yard 20000 192427419762688 254797.48415306484 -340346.3640217356
marbles yard 30000 267849595617280 350061.9961301291 -360453.413881474
marbles foot 10000 28628104511488 101081.5501396872 -261372.62007957295
marbles foot 20000 58661468635136 119388.40691024829 -275578.84421296045
marbles foot 30000 84890934575104 139681.3026458747 -290862.7614404756
marbles foot 40000 113863877984256 161188.11829226973 -300444.4492212997
marbles foot 50000 145018765443072 185383.5811374333 -303955.089934131
marbles foot 60000 161995965857792 209103.73540399212 -308850.2635750897
marbles foot 70000 179474536595456 230888.61971464622 -318895.62423638307
marbles foot 80000 189275257700352 249014.28610312621 -336412.6019921077
marbles foot 90000 202512002973696 272700.4526188494 -344203.75900950516
marbles foot 100000 213013869101056 295525.21404455876 -351346.4804598782
marbles foot 110000 230782283022336 317562.9622800768 -358213.8648946609
marbles foot 120000 261603505209344 339996.6317438755 -362921.9766505811
marbles foot 130000 277457034805248 363031.82061628107 -355987.9854287893
wreckers perch 10000 124600893571072 293646.7024205128 -140809.18752482423
wreckers fathom 10000 31719688241152 382417.91391749313 -279606.92072994803
wreckers fathom 20000 72086999531520 300316.1911783743 -249325.6327755201
wreckers fathom 30000 97495476600832 254068.5100247344 -186932.28820994066
wreckers fathom 40000 131040593051648 310894.10471993714 -156600.3502111893
wreckers fathom 50000 180764939386880 393824.97764830524 -113606.39094794575
wreckers fathom 60000 230723537600512 457877.0811958731 -170694.40130422695
wreckers fathom 70000 270705950195712 505353.677302331 -117682.24551164285
wreckers yard 10000 18902687940608 388164.9337547247 -324556.3079456207
wreckers yard 20000 28263518830592 404850.3039503641 -290549.4541796831
wreckers yard 30000 39386930479104 368039.36653707764 -270346.2565959594
wreckers yard 40000 58875478802432 323974.89508641564 -278015.7082697973
wreckers yard 50000 72279249649664 298498.9014470708 -253086.09834862448
wreckers yard 60000 80153384321024 278205.56971876544 -225683.83134091942
wreckers yard 70000 92244925218816 247983.98314367037 -209931.12159112215
wreckers yard 80000 102219298897920 283968.0407284429 -190123.6280772447
wreckers yard 90000 118872984256512 273102.47246909677 -146273.37809626482
wreckers yard 100000 132134282985472 316458.4255771441 -152479.09775039097
wreckers yard 110000 149414261817344 336199.3272662195 -124611.95613111653
wreckers yard 120000 175595744919552 374978.2624235798 -117745.96861640397
wreckers yard 130000 189659850211328 397050.9522233408 -139597.989202794
wreckers yard 140000 210697086566400 431964.4337775411 -144630.78877937558
wreckers yard 150000 233513647341568 467655.6785500388 -172279.5767463845
wreckers yard 160000 248174526595072 490363.95193571865 -136029.2997688878
wreckers yard 170000 266365936074752 520767.6895502412 -119953.29436593779
wreckers yard 180000 279280114204672 507198.7813191857 -89096.75174763781
wreckers foot 10000 5085929144320 378537.6383281354 -351202.31340385973
wreckers foot 20000 9616196894720 391416.6800886917 -348039.55829752545
wreckers foot 30000 13755706507264 379873.5910468153 -336261.2414729167
wreckers foot 40000 17646544224256 385430.8091751268 -326238.7417490421
wreckers foot 50000 21601869365248 399923.5227442467 -325507.58561531117
wreckers foot 60000 24246919102464 409992.39192079083 -315084.22227227595
wreckers foot 70000 26082614968320 395428.6123669381 -304877.03296624625
wreckers foot 80000 27670360358912 399106.44728086365 -291258.38146903977
wreckers foot 90000 29187951820800 402884.8266739856 -279659.7740836508
wreckers foot 100000 31151230025728 387676.25206976006 -278741.60224313434
wreckers foot 110000 33999867084800 375615.2686000924 -287235.4152726591
wreckers foot 120000 37540774019072 372323.5260869275 -272415.1607980195
wreckers foot 130000 41656854249472 362799.667268395 -263970.984706226
wreckers foot 140000 46417859051520 351369.6300259206 -260615.88695428165
wreckers foot 150000 52776742682624 339291.0157095499 -271639.33256742527
wreckers foot 160000 56076904955904 328580.34198081004 -273632.59396361286
wreckers foot 170000 61932086231040 317854.57770177175 -283409.33819290856
wreckers foot 180000 66038242738176 308303.1047874327 -279148.7716162041
wreckers foot 190000 68973550895104 314153.6405921524 -264127.0063495426
wreckers foot 200000 71406683422720 306516.22460363456 -255833.7183230812
wreckers foot 210000 72757433860096 293542.7435342531 -249389.82736723745
wreckers foot 220000 75144731033600 282184.13569974195 -251243.08627908112
wreckers foot 230000 76413222780928 287554.19746928226 -238987.19009212687
wreckers foot 240000 78079435210752 291065.2762768365 -228326.51460855344
wreckers foot 250000 80694676029440 277682.19229557517 -229730.02646211488
wreckers foot 260000 84100459266048 266264.3189576516 -234221.08200265007
wreckers foot 270000 86597051613184 254296.1731255039 -231299.55030749462
wreckers foot 280000 89840364290048 258394.41997114534 -214576.2511910307
wreckers foot 290000 92327368458240 247432.4839661292 -209658.66634250502
wreckers foot 300000 95779683303424 252016.55621263754 -199232.04000890732
wreckers foot 310000 97900994494464 259341.40108771314 -188793.75802452126
wreckers foot 320000 100169777414144 269818.62183417124 -194235.0321610121
wreckers foot 330000 101702149603328 280979.45055321517 -188499.09413915803
wreckers foot 340000 104744722890752 277403.6340693321 -180619.52257601006
wreckers foot 350000 109654122168320 279643.88458683545 -167758.62707680077
wreckers foot 360000 114099178438656 268804.32078365475 -160099.9367692032
wreckers foot 370000 117584133357568 267635.98440682754 -145043.68682107702
wreckers foot 380000 121846930341888 281320.9394278082 -143367.9229637881
wreckers foot 390000 125136506191872 295165.43272690196 -136566.0545230274
wreckers foot 400000 128252957949952 308878.42460437404 -141623.9446313047
wreckers foot 410000 130951405371392 310709.3794519408 -155327.62600806085
wreckers foot 420000 134051709059072 321943.3336247408 -159988.73754861034
wreckers foot 430000 137034521903104 334403.5732498743 -154733.6647056753
wreckers foot 440000 140438954573824 331563.32380591606 -139511.4336805724
wreckers foot 450000 146753730904064 326838.3326923722 -126310.9721100636
wreckers foot 460000 152582605504512 335279.25312783284 -117630.71892377282
wreckers foot 470000 159933374922752 350916.35037392227 -116731.77307212993
wreckers foot 480000 166239628427264 357208.7774134136 -108840.08598010012
wreckers foot 490000 172779655659520 368594.40403399226 -117211.60993027002
wreckers foot 500000 176456499986432 379931.7870863304 -118732.60138999135
wreckers foot 510000 179578219790336 389405.79673399054 -110599.72643574468
wreckers foot 520000 182806323920896 404287.42095818295 -115321.44047344073
wreckers foot 530000 185749148270592 405597.32397997996 -128085.62069117895
wreckers foot 540000 189897029713920 394606.0662043588 -140391.04753548384
wreckers foot 550000 192913153720320 404324.95942158595 -147565.4151964132
wreckers foot 560000 198242939699200 413046.3100733394 -156177.17168039086
wreckers foot 570000 205339702067200 427712.4967816205 -160721.92968493517
wreckers foot 580000 210643416252416 432265.86228608916 -144192.56299840388
wreckers foot 590000 220037281480704 447144.54483416106 -147533.30430507354
wreckers foot 600000 225458268405760 443066.0679121867 -163496.50243344245
wreckers foot 610000 228531443335168 454503.8290747131 -164938.78463287113
wreckers foot 620000 232740385456128 465596.370509673 -173084.42998391192
wreckers foot 630000 235719398260736 476911.6691090281 -171553.70578877977
wreckers foot 640000 239441138417664 479590.5244272811 -158289.44199726346
wreckers foot 650000 244198569672704 482820.2570458309 -150429.32605888633
wreckers foot 660000 247537957076992 486696.15315283375 -137079.66152480323
wreckers foot 670000 250187473747968 497919.996748952 -137522.93277045735
wreckers foot 680000 255895661445120 512170.1413656411 -142873.41570377344
wreckers foot 690000 260662370500608 519379.0374374084 -136321.68623933048
wreckers foot 700000 264495259713536 518941.57392599067 -124606.3131677015
wreckers foot 710000 268424785690624 515859.1940632617 -114122.54956500963
wreckers foot 720000 271356000206848 501296.4190367647 -116537.26007359695
wreckers foot 730000 274983938949120 509228.8696040799 -104102.23849609928
wreckers foot 740000 277229703528448 515422.1589367734 -92953.2127665086
wreckers foot 750000 279894378414080 505708.0262423256 -82935.29694909153
strand foot 10000 139509127708672 443566.0510304147 21436.179021363674
strand foot 20000 218859722244096 428048.00870651554 132645.15018049857
saltings fathom 10000 207264921157632 300731.9335580623 346953.054905689
saltings yard 10000 117284014129152 385606.4903869924 282803.4815539892
saltings yard 20000 204450375401472 308550.6121257592 345444.0169690936
saltings yard 30000 271788214845440 241252.6981367054 421330.14214263373
saltings foot 10000 45643959631872 401887.966834072 226302.98829639974
saltings foot 20000 78342887833600 387228.4695145037 253055.53639749272
saltings foot 30000 115886807580672 383431.42610473116 280391.2141373461
saltings foot 40000 142058727669760 356256.6175305533 304274.1402197269
saltings foot 50000 180496000614400 329258.254543417 324503.885069488
saltings foot 60000 202664205877248 309404.73353250424 340194.9624683277
saltings foot 70000 219742069587968 288164.33107347524 365398.2770075658
saltings foot 80000 243937633632256 252924.38266949926 382550.8125311215
saltings foot 90000 267552303349760 245093.99967499287 414666.75807246874
sands foot 10000 108585900048384 123979.61679329402 368332.49502756074
sands foot 20000 224933879742464 19218.927757322483 327207.29982549895
stair fathom 10000 107874579644416 -119489.20624622922 240931.26895504346
stair fathom 20000 204660694581248 -250970.7694160323 252492.0590062882
stair yard 10000 59326316150784 -59481.92882224138 311104.0414319718
stair yard 20000 93754773995520 -108980.56857977083 267209.99423704064
stair yard 30000 140890899218432 -167244.85691631061 233078.76058324153
stair yard 40000 171522975072256 -203094.4160961102 277948.3641490662
stair yard 50000 215813818679296 -278504.81611134607 259844.66288583458
stair yard 60000 241825600241664 -250586.42283232728 323362.25421905034
stair foot 10000 18201802964992 -33607.94902965713 289096.7251979753
stair foot 20000 34875000225792 -47700.63656566795 271904.4029007371
stair foot 30000 50721550499840 -51224.47366029321 291634.4277637752
stair foot 40000 61257474375680 -64653.19507131521 308699.328062639
stair foot 50000 70156143296512 -85748.50568481183 303136.59360099124
stair foot 60000 78236587393024 -109240.03015298818 302709.4971360118
stair foot 70000 88934126190592 -115036.25126484403 278087.08606928156
stair foot 80000 97337112264704 -103204.38646582734 259624.63109523852
stair foot 90000 107770057588736 -118849.07765823038 240959.3620291818
stair foot 100000 121911572955136 -133978.40884238345 226152.52825851538
stair foot 110000 133320616706048 -154714.47402175755 237171.23131683894
stair foot 120000 144455956955136 -172635.47584840617 224828.64115398063
stair foot 130000 155087242526720 -197019.2662754623 229014.25583582604
stair foot 140000 162445461028864 -208962.7203615427 250124.07586599942
stair foot 150000 169046121119744 -195198.06528043482 271108.5010235353
stair foot 160000 180294741131264 -218324.5961009146 272744.88858500833
stair foot 170000 194654964285440 -232050.48460251983 262446.886542796
stair foot 180000 204460609503232 -250270.13635841923 252541.6639568178
stair foot 190000 214224974381056 -273332.3641972706 258953.39674829747
stair foot 200000 220274192547840 -283845.5117625001 276423.2316307049
stair foot 210000 227609141051392 -287438.1239151947 296231.9169132618
stair foot 220000 234793715367936 -269892.2522748414 308052.41008376656
stair foot 230000 241668682940416 -252150.38175963686 322335.7990304058
stair foot 240000 249264215162880 -252067.86143924878 347987.69181601336
stair foot 250000 258552132272128 -265071.3739531414 358325.6351002739
stair foot 260000 272797498605568 -277152.1938265692 360257.1450411884
rattle yard 10000 242846040850432 -447085.5273735984 122467.21991078793
rattle foot 10000 78752520339456 -305346.3363929351 265537.25377807743
rattle foot 20000 155602907037696 -365962.2614341106 183040.4176033214
rattle foot 30000 237129439379456 -444014.43405279075 127892.08774315075
