station,satellite,rise,set
Svalbard,NOAA 20,403,1130
Svalbard,AQUA,990,1599
Svalbard,METOP-B,1960,2413
Svalbard,AURA,2502,3216
Svalbard,LANDSAT 9,3038,3630
Svalbard,NOAA 21,4201,4905
Svalbard,TERRA,4626,5333
Svalbard,METOP-C,5671,5984
Svalbard,NOAA 20,6342,7061
Svalbard,AQUA,7026,7512
Svalbard,METOP-B,8003,8594
Svalbard,AURA,8404,9126
Svalbard,LANDSAT 9,9272,9724
Svalbard,NOAA 21,10186,10915
Svalbard,TERRA,10601,11253
Svalbard,METOP-C,11803,12199
Svalbard,NOAA 20,12266,12981
Svalbard,AQUA,13098,13450
Svalbard,METOP-B,14031,14714
Svalbard,AURA,14331,15051
Svalbard,LANDSAT 9,15526,15855
Svalbard,NOAA 21,16155,16881
Svalbard,TERRA,16637,17185
Svalbard,METOP-C,17881,18422
Svalbard,NOAA 20,18187,18909
Svalbard,AQUA,19140,19450
Svalbard,METOP-B,20046,20772
Svalbard,AURA,20305,20990
Svalbard,LANDSAT 9,21718,22067
Svalbard,NOAA 21,22110,22828
Svalbard,TERRA,22724,23134
Svalbard,METOP-C,23939,24594
Svalbard,NOAA 20,24125,24852
Svalbard,AQUA,25104,25517
Svalbard,METOP-B,26046,26778
Svalbard,AURA,26339,26941
Svalbard,LANDSAT 9,27837,28323
Svalbard,NOAA 21,28054,28775
Svalbard,TERRA,28815,29126
Svalbard,METOP-C,29984,30701
Svalbard,NOAA 20,30102,30810
Svalbard,AQUA,31028,31577
Svalbard,METOP-B,32031,32755
Svalbard,AURA,32433,32906
Svalbard,LANDSAT 9,33926,34545
Svalbard,NOAA 21,34007,34736
Svalbard,TERRA,34838,35196
Svalbard,METOP-C,36015,36751
Svalbard,NOAA 20,36135,36781
Svalbard,AQUA,36935,37586
Svalbard,METOP-B,38003,38724
Svalbard,AURA,38558,38900
Svalbard,NOAA 21,39990,40712
Svalbard,LANDSAT 9,40000,40703
Svalbard,TERRA,40800,41294
Svalbard,METOP-C,42031,42761
Svalbard,NOAA 20,42231,42764
Svalbard,AQUA,42830,43534
Svalbard,METOP-B,43974,44703
Svalbard,AURA,44642,44962
Svalbard,NOAA 21,46023,46703
Svalbard,LANDSAT 9,46062,46798
Svalbard,TERRA,46737,47353
Svalbard,METOP-C,48031,48754
Svalbard,NOAA 20,48375,48768
Svalbard,AQUA,48712,49430
Svalbard,METOP-B,49966,50698
Svalbard,AURA,50648,51085
Svalbard,LANDSAT 9,52108,52844
Svalbard,NOAA 21,52120,52706
Svalbard,TERRA,52662,53352
Svalbard,METOP-C,54024,54752
Svalbard,NOAA 20,54512,54822
Svalbard,AQUA,54579,55291
Svalbard,METOP-B,56003,56708
Svalbard,AURA,56618,57191
Svalbard,LANDSAT 9,58138,58865
Svalbard,NOAA 21,58274,58724
Svalbard,TERRA,58574,59293
Svalbard,METOP-C,60030,60766
Svalbard,AQUA,60432,61138
Svalbard,NOAA 20,60572,60955
Svalbard,METOP-B,62099,62731
Svalbard,AURA,62573,63241
Svalbard,LANDSAT 9,64156,64884
Svalbard,NOAA 21,64451,64778
Svalbard,TERRA,64473,65191
Svalbard,METOP-C,66072,66795
Svalbard,AQUA,66280,66991
Svalbard,NOAA 20,66578,67102
Svalbard,METOP-B,68260,68767
Svalbard,AURA,68515,69230
Svalbard,LANDSAT 9,70179,70916
Svalbard,TERRA,70356,71066
Svalbard,NOAA 21,70569,70909
Svalbard,AQUA,72139,72857
Svalbard,METOP-C,72170,72838
Svalbard,NOAA 20,72562,73202
Svalbard,AURA,74444,75167
Svalbard,METOP-B,74462,74828
Svalbard,TERRA,76228,76939
Svalbard,LANDSAT 9,76230,76964
Svalbard,NOAA 21,76615,77087
Svalbard,AQUA,78033,78739
Svalbard,METOP-C,78334,78893
Svalbard,NOAA 20,78534,79239
Svalbard,AURA,80357,81073
Svalbard,METOP-B,80636,80952
Svalbard,TERRA,82105,82824
Svalbard,LANDSAT 9,82331,83027
Svalbard,NOAA 21,82631,83234
Svalbard,AQUA,83978,84633
Svalbard,NOAA 20,84493,85219
Svalbard,METOP-C,84551,84968
Svalbard,AURA,86257,86400
Kiruna,NOAA 20,528,1192
Kiruna,AQUA,902,1366
Kiruna,AURA,2491,3081
Kiruna,LANDSAT 9,3010,3348
Kiruna,NOAA 21,4350,5078
Kiruna,TERRA,4452,5165
Kiruna,NOAA 20,6437,7020
Kiruna,METOP-B,8215,8746
Kiruna,AURA,8299,8972
Kiruna,NOAA 21,10318,11018
Kiruna,TERRA,10459,11052
Kiruna,NOAA 20,12295,12864
Kiruna,AURA,14165,14888
Kiruna,METOP-B,14191,14900
Kiruna,NOAA 21,16267,16883
Kiruna,TERRA,16714,16827
Kiruna,NOAA 20,18121,18760
Kiruna,METOP-C,18144,18513
Kiruna,AURA,20137,20807
Kiruna,METOP-B,20185,20910
Kiruna,NOAA 21,22172,22736
Kiruna,NOAA 20,23979,24693
Kiruna,METOP-C,24115,24780
Kiruna,METOP-B,26169,26824
Kiruna,AURA,26269,26694
Kiruna,NOAA 21,28028,28635
Kiruna,NOAA 20,29925,30638
Kiruna,METOP-C,30130,30866
Kiruna,AQUA,31259,31697
Kiruna,METOP-B,32119,32697
Kiruna,NOAA 21,33889,34580
Kiruna,LANDSAT 9,34124,34715
Kiruna,NOAA 20,36005,36570
Kiruna,METOP-C,36145,36837
Kiruna,AQUA,37100,37769
Kiruna,METOP-B,38015,38597
Kiruna,NOAA 21,39817,40547
Kiruna,LANDSAT 9,40156,40885
Kiruna,TERRA,41126,41301
Kiruna,METOP-C,42136,42741
Kiruna,AQUA,42970,43688
Kiruna,METOP-B,43889,44550
Kiruna,NOAA 21,45862,46512
Kiruna,LANDSAT 9,46198,46919
Kiruna,TERRA,46923,47526
Kiruna,METOP-C,48077,48648
Kiruna,AQUA,48837,49504
Kiruna,METOP-B,49808,50536
Kiruna,NOAA 21,52089,52429
Kiruna,LANDSAT 9,52226,52865
Kiruna,TERRA,52812,53527
Kiruna,METOP-C,53976,54606
Kiruna,AQUA,54679,55265
Kiruna,METOP-B,55827,56529
Kiruna,AURA,56835,57332
Kiruna,LANDSAT 9,58212,58786
Kiruna,TERRA,58707,59406
Kiruna,METOP-C,59894,60606
Kiruna,AQUA,60474,61031
Kiruna,METOP-B,61994,62502
Kiruna,AURA,62734,63426
Kiruna,LANDSAT 9,64145,64747
Kiruna,TERRA,64587,65207
Kiruna,METOP-C,65894,66624
Kiruna,AQUA,66231,66847
Kiruna,NOAA 20,66851,67174
Kiruna,AURA,68654,69374
Kiruna,LANDSAT 9,70071,70759
Kiruna,TERRA,70427,70987
Kiruna,AQUA,72007,72702
Kiruna,METOP-C,72024,72634
Kiruna,NOAA 20,72740,73383
Kiruna,AURA,74567,75225
Kiruna,LANDSAT 9,76059,76798
Kiruna,TERRA,76218,76805
Kiruna,AQUA,77860,78572
Kiruna,METOP-C,78411,78529
Kiruna,NOAA 20,78681,79407
Kiruna,AURA,80451,81029
Kiruna,TERRA,82002,82671
Kiruna,LANDSAT 9,82162,82839
Kiruna,NOAA 21,82831,83397
Kiruna,AQUA,83831,84437
Kiruna,NOAA 20,84623,85315
Kiruna,AURA,86283,86400
Tromsø,NOAA 20,507,1194
Tromsø,AQUA,903,1416
Tromsø,AURA,2497,3118
Tromsø,LANDSAT 9,2989,3416
Tromsø,NOAA 21,4327,5050
Tromsø,TERRA,4483,5197
Tromsø,NOAA 20,6420,7044
Tromsø,METOP-B,8184,8708
Tromsø,AURA,8323,9006
Tromsø,NOAA 21,10296,11010
Tromsø,TERRA,10477,11092
Tromsø,NOAA 20,12292,12900
Tromsø,METOP-B,14167,14867
Tromsø,AURA,14197,14921
Tromsø,NOAA 21,16247,16899
Tromsø,TERRA,16639,16942
Tromsø,METOP-C,18103,18482
Tromsø,NOAA 20,18138,18796
Tromsø,METOP-B,20163,20893
Tromsø,AURA,20164,20843
Tromsø,NOAA 21,22161,22769
Tromsø,NOAA 20,24009,24725
Tromsø,METOP-C,24089,24743
Tromsø,METOP-B,26148,26830
Tromsø,AURA,26264,26749
Tromsø,NOAA 21,28037,28671
Tromsø,NOAA 20,29956,30671
Tromsø,METOP-C,30108,30842
Tromsø,AQUA,31224,31662
Tromsø,METOP-B,32103,32724
Tromsø,NOAA 21,33915,34613
Tromsø,LANDSAT 9,34094,34676
Tromsø,NOAA 20,36019,36613
Tromsø,METOP-C,36124,36833
Tromsø,AQUA,37076,37733
Tromsø,METOP-B,38016,38634
Tromsø,NOAA 21,39850,40579
Tromsø,LANDSAT 9,40132,40854
Tromsø,TERRA,41067,41288
Tromsø,METOP-C,42117,42761
Tromsø,NOAA 20,42282,42483
Tromsø,AQUA,42948,43666
Tromsø,METOP-B,43909,44585
Tromsø,NOAA 21,45886,46550
Tromsø,LANDSAT 9,46176,46907
Tromsø,TERRA,46896,47488
Tromsø,METOP-C,48070,48683
Tromsø,AQUA,48816,49503
Tromsø,METOP-B,49840,50568
Tromsø,NOAA 21,52070,52495
Tromsø,LANDSAT 9,52205,52877
Tromsø,TERRA,52789,53498
Tromsø,METOP-C,53989,54642
Tromsø,AQUA,54661,55286
Tromsø,METOP-B,55856,56564
Tromsø,AURA,56803,57295
Tromsø,LANDSAT 9,58199,58817
Tromsø,TERRA,58685,59396
Tromsø,METOP-C,59923,60640
Tromsø,AQUA,60468,61066
Tromsø,METOP-B,62000,62550
Tromsø,AURA,62710,63392
Tromsø,LANDSAT 9,64151,64784
Tromsø,TERRA,64567,65219
Tromsø,METOP-C,65926,66657
Tromsø,AQUA,66244,66882
Tromsø,NOAA 20,66808,67146
Tromsø,AURA,68632,69355
Tromsø,LANDSAT 9,70095,70794
Tromsø,TERRA,70415,71018
Tromsø,AQUA,72035,72734
Tromsø,METOP-C,72042,72675
Tromsø,NOAA 20,72713,73346
Tromsø,AURA,74546,75228
Tromsø,LANDSAT 9,76092,76831
Tromsø,TERRA,76223,76841
Tromsø,AQUA,77891,78605
Tromsø,METOP-C,78335,78646
Tromsø,NOAA 20,78658,79381
Tromsø,AURA,80434,81054
Tromsø,TERRA,82025,82705
Tromsø,LANDSAT 9,82188,82875
Tromsø,NOAA 21,82801,83359
Tromsø,AQUA,83851,84476
Tromsø,NOAA 20,84602,85309
Tromsø,AURA,86281,86400
Fairbanks,METOP-C,0,41
Fairbanks,METOP-B,1388,2074
Fairbanks,AQUA,1465,2129
Fairbanks,LANDSAT 9,3480,4127
Fairbanks,NOAA 21,3702,4179
Fairbanks,TERRA,5239,5941
Fairbanks,METOP-C,5449,5958
Fairbanks,AQUA,7322,7861
Fairbanks,METOP-B,7336,8068
Fairbanks,AURA,9145,9403
Fairbanks,LANDSAT 9,9495,10009
Fairbanks,TERRA,11133,11838
Fairbanks,METOP-C,11307,11947
Fairbanks,AQUA,13126,13584
Fairbanks,METOP-B,13433,14046
Fairbanks,AURA,14971,15619
Fairbanks,LANDSAT 9,15438,15915
Fairbanks,TERRA,17025,17626
Fairbanks,METOP-C,17233,17964
Fairbanks,AQUA,18856,19377
Fairbanks,AURA,20882,21605
Fairbanks,LANDSAT 9,21316,21905
Fairbanks,TERRA,22883,23364
Fairbanks,METOP-C,23287,23977
Fairbanks,AQUA,24581,25230
Fairbanks,NOAA 20,24792,25342
Fairbanks,AURA,26802,27459
Fairbanks,LANDSAT 9,27230,27940
Fairbanks,TERRA,28667,29145
Fairbanks,METOP-C,29544,29934
Fairbanks,AQUA,30384,31101
Fairbanks,NOAA 20,30712,31428
Fairbanks,AURA,32704,33232
Fairbanks,LANDSAT 9,33253,33982
Fairbanks,TERRA,34405,35002
Fairbanks,NOAA 21,34720,35094
Fairbanks,AQUA,36313,36964
Fairbanks,NOAA 20,36656,37357
Fairbanks,AURA,38547,39008
Fairbanks,LANDSAT 9,39440,39999
Fairbanks,TERRA,40190,40893
Fairbanks,NOAA 21,40626,41306
Fairbanks,AQUA,42455,42755
Fairbanks,NOAA 20,42594,43180
Fairbanks,AURA,44316,44859
Fairbanks,TERRA,46083,46787
Fairbanks,NOAA 21,46590,47315
Fairbanks,NOAA 20,48491,48965
Fairbanks,AURA,50095,50765
Fairbanks,METOP-B,50626,51235
Fairbanks,TERRA,52138,52652
Fairbanks,NOAA 21,52558,53199
Fairbanks,NOAA 20,54309,54806
Fairbanks,AURA,55962,56686
Fairbanks,METOP-B,56604,57334
Fairbanks,NOAA 21,58501,59011
Fairbanks,NOAA 20,60095,60720
Fairbanks,METOP-C,60721,61210
Fairbanks,AURA,61967,62594
Fairbanks,METOP-B,62598,63285
Fairbanks,NOAA 21,64375,64845
Fairbanks,NOAA 20,65944,66663
Fairbanks,METOP-C,66700,67413
Fairbanks,AURA,68256,68364
Fairbanks,METOP-B,68579,69140
Fairbanks,NOAA 21,70185,70760
Fairbanks,LANDSAT 9,70932,71208
Fairbanks,NOAA 20,71912,72604
Fairbanks,METOP-C,72717,73437
Fairbanks,AQUA,72814,73289
Fairbanks,METOP-B,74508,74976
Fairbanks,NOAA 21,76024,76720
Fairbanks,LANDSAT 9,76881,77549
Fairbanks,NOAA 20,78064,78501
Fairbanks,AQUA,78647,79339
Fairbanks,METOP-C,78730,79344
Fairbanks,METOP-B,80357,80885
Fairbanks,NOAA 21,81965,82689
Fairbanks,TERRA,82850,83087
Fairbanks,LANDSAT 9,82915,83653
Fairbanks,AQUA,84516,85222
Fairbanks,METOP-C,84709,85198
Fairbanks,METOP-B,86198,86400
Wallops,AURA,3390,4061
Wallops,METOP-C,4581,5314
Wallops,NOAA 20,7366,7687
Wallops,METOP-C,10937,11062
Wallops,AQUA,12267,12855
Wallops,NOAA 20,13135,13860
Wallops,LANDSAT 9,14527,15235
Wallops,AQUA,18057,18749
Wallops,NOAA 20,19179,19590
Wallops,LANDSAT 9,20630,21217
Wallops,TERRA,22177,22458
Wallops,NOAA 21,22995,23675
Wallops,TERRA,27788,28503
Wallops,NOAA 21,28965,29600
Wallops,METOP-B,32991,33487
Wallops,TERRA,33823,34288
Wallops,AURA,37664,38302
Wallops,METOP-B,38883,39606
Wallops,AURA,43549,44218
Wallops,METOP-B,45072,45253
Wallops,NOAA 20,47698,48134
Wallops,METOP-C,48912,49635
Wallops,NOAA 20,53443,54169
Wallops,METOP-C,54977,55524
Wallops,LANDSAT 9,59053,59687
Wallops,NOAA 20,59644,59915
Wallops,AQUA,61290,62000
Wallops,NOAA 21,63475,64168
Wallops,LANDSAT 9,65061,65747
Wallops,AQUA,67214,67737
Wallops,NOAA 21,69486,70089
Wallops,TERRA,71247,71871
Wallops,METOP-B,73643,74218
Wallops,TERRA,77110,77783
Wallops,METOP-B,79532,80245
Wallops,AURA,81359,81720
Wallops,METOP-C,83976,84286
Kourou,NOAA 20,1926,2284
Kourou,METOP-C,4091,4584
Kourou,NOAA 20,7673,8378
Kourou,LANDSAT 9,8050,8468
Kourou,AQUA,11598,12311
Kourou,LANDSAT 9,13915,14621
Kourou,NOAA 21,17498,18207
Kourou,TERRA,21387,21974
Kourou,NOAA 21,23609,23966
Kourou,TERRA,27239,27859
Kourou,METOP-B,27491,28025
Kourou,METOP-B,33394,34057
Kourou,AURA,37015,37737
Kourou,METOP-C,43371,44105
Kourou,NOAA 20,46954,47617
Kourou,NOAA 20,52942,53467
Kourou,LANDSAT 9,53495,54163
Kourou,AQUA,55887,56601
Kourou,NOAA 21,57085,57474
Kourou,LANDSAT 9,59573,60108
Kourou,NOAA 21,62863,63568
Kourou,TERRA,65819,66483
Kourou,TERRA,71760,72274
Kourou,METOP-B,72947,73668
Kourou,AURA,75936,76339
Kourou,METOP-B,79172,79380
Kourou,AURA,81685,82381
Kourou,METOP-C,83178,83787
Hartebeesthoek,NOAA 21,0,605
Hartebeesthoek,TERRA,2985,3581
Hartebeesthoek,TERRA,8836,9490
Hartebeesthoek,METOP-B,9723,10444
Hartebeesthoek,METOP-B,15886,16269
Hartebeesthoek,AURA,18557,19280
Hartebeesthoek,METOP-C,19703,20311
Hartebeesthoek,AURA,24669,24895
Hartebeesthoek,METOP-C,25667,26330
Hartebeesthoek,NOAA 20,28414,29070
Hartebeesthoek,LANDSAT 9,29897,30152
Hartebeesthoek,AQUA,32757,33413
Hartebeesthoek,NOAA 20,34358,34964
Hartebeesthoek,LANDSAT 9,35641,36378
Hartebeesthoek,NOAA 21,38448,38823
Hartebeesthoek,AQUA,38647,39235
Hartebeesthoek,TERRA,42704,43124
Hartebeesthoek,NOAA 21,44246,44965
Hartebeesthoek,TERRA,48409,49121
Hartebeesthoek,METOP-B,54262,54975
Hartebeesthoek,AURA,58330,59029
Hartebeesthoek,METOP-B,60329,60814
Hartebeesthoek,AURA,64352,64837
Hartebeesthoek,METOP-C,64412,64993
Hartebeesthoek,NOAA 20,68406,68966
Hartebeesthoek,METOP-C,70368,71044
Hartebeesthoek,NOAA 20,74258,74941
Hartebeesthoek,AQUA,76420,76975
Hartebeesthoek,NOAA 21,78774,78797
Hartebeesthoek,LANDSAT 9,80542,81278
Hartebeesthoek,AQUA,82221,82893
Hartebeesthoek,NOAA 21,84329,85057
Perth,AURA,507,1162
Perth,METOP-C,1445,2179
Perth,NOAA 20,4517,4752
Perth,METOP-C,7721,7973
Perth,AQUA,9259,9761
Perth,NOAA 20,10234,10959
Perth,LANDSAT 9,11402,12074
Perth,AQUA,14989,15693
Perth,NOAA 20,16337,16624
Perth,LANDSAT 9,17454,18078
Perth,NOAA 21,20086,20763
Perth,TERRA,24725,25426
Perth,NOAA 21,26063,26672
Perth,METOP-B,30089,30552
Perth,TERRA,30720,31224
Perth,AURA,34618,35192
Perth,METOP-B,35959,36678
Perth,AURA,40450,41139
Perth,NOAA 20,44741,44920
Perth,METOP-C,45976,46699
Perth,NOAA 20,50348,51071
Perth,METOP-C,52064,52559
Perth,LANDSAT 9,56115,56736
Perth,NOAA 20,56498,56836
Perth,AQUA,58426,59137
Perth,NOAA 21,60389,61044
Perth,LANDSAT 9,62117,62791
Perth,AQUA,64377,64837
Perth,NOAA 21,66353,66986
Perth,TERRA,68377,68994
Perth,METOP-B,70586,71048
Perth,TERRA,74239,74896
Perth,METOP-B,76401,77126
Perth,AURA,78510,78808
Perth,AURA,84233,84955
Punta Arenas,NOAA 20,2809,3419
Punta Arenas,METOP-C,3095,3757
Punta Arenas,METOP-B,5380,5525
Punta Arenas,NOAA 20,8659,9383
Punta Arenas,METOP-C,9092,9808
Punta Arenas,AQUA,10904,11065
Punta Arenas,NOAA 21,12717,13182
Punta Arenas,LANDSAT 9,13060,13570
Punta Arenas,NOAA 20,14771,15249
Punta Arenas,METOP-C,15168,15616
Punta Arenas,AQUA,16582,17271
Punta Arenas,NOAA 21,18490,19204
Punta Arenas,LANDSAT 9,19030,19768
Punta Arenas,AQUA,22451,23122
Punta Arenas,METOP-B,22777,22979
Punta Arenas,NOAA 21,24501,25150
Punta Arenas,LANDSAT 9,25098,25697
Punta Arenas,TERRA,26346,26932
Punta Arenas,AQUA,28400,28741
Punta Arenas,METOP-B,28440,29094
Punta Arenas,TERRA,32199,32917
Punta Arenas,METOP-B,34376,35097
Punta Arenas,AURA,36247,36584
Punta Arenas,TERRA,38131,38667
Punta Arenas,METOP-C,38507,39053
Punta Arenas,METOP-B,40621,40962
Punta Arenas,AURA,42041,42751
Punta Arenas,METOP-C,44375,45108
Punta Arenas,AURA,47968,48619
Punta Arenas,LANDSAT 9,48696,49072
Punta Arenas,METOP-C,50494,51079
Punta Arenas,AQUA,51120,51681
Punta Arenas,NOAA 20,51979,52621
Punta Arenas,AURA,53996,54232
Punta Arenas,LANDSAT 9,54488,55189
Punta Arenas,AQUA,56865,57582
Punta Arenas,NOAA 20,57899,58611
Punta Arenas,LANDSAT 9,60529,61222
Punta Arenas,TERRA,61122,61519
Punta Arenas,NOAA 21,62028,62514
Punta Arenas,AQUA,62847,63402
Punta Arenas,NOAA 20,63894,64366
Punta Arenas,TERRA,66791,67480
Punta Arenas,NOAA 21,67919,68648
Punta Arenas,TERRA,72691,73365
Punta Arenas,NOAA 21,73910,74517
Punta Arenas,AURA,76832,77448
Punta Arenas,METOP-B,78032,78729
Punta Arenas,AURA,82666,83386
Punta Arenas,METOP-B,84021,84709
Troll,LANDSAT 9,417,1131
Troll,NOAA 21,691,1419
Troll,TERRA,2259,2625
Troll,METOP-C,2572,3252
Troll,NOAA 20,3227,3545
Troll,AQUA,4363,5081
Troll,METOP-B,4567,5263
Troll,LANDSAT 9,6465,7202
Troll,NOAA 21,6729,7395
Troll,TERRA,8140,8754
Troll,METOP-C,8538,9193
Troll,AQUA,10231,10927
Troll,METOP-B,10516,11247
Troll,AURA,12042,12133
Troll,LANDSAT 9,12497,13198
Troll,NOAA 21,12888,13361
Troll,TERRA,14042,14751
Troll,METOP-C,14479,15160
Troll,AQUA,16076,16730
Troll,METOP-B,16538,17245
Troll,AURA,17877,18409
Troll,LANDSAT 9,18501,19163
Troll,TERRA,19940,20654
Troll,METOP-C,20433,21158
Troll,AQUA,21890,22532
Troll,METOP-B,22668,23244
Troll,AURA,23799,24484
Troll,LANDSAT 9,24473,25141
Troll,TERRA,25821,26496
Troll,METOP-C,26446,27176
Troll,AQUA,27687,28360
Troll,NOAA 20,27702,28118
Troll,METOP-B,28962,29195
Troll,AURA,29725,30449
Troll,LANDSAT 9,30440,31152
Troll,TERRA,31673,32317
Troll,METOP-C,32554,33201
Troll,AQUA,33504,34216
Troll,NOAA 20,33638,34278
Troll,AURA,35640,36337
Troll,LANDSAT 9,36450,37188
Troll,TERRA,37498,38155
Troll,NOAA 21,37631,37865
Troll,METOP-C,38795,39210
Troll,AQUA,39382,40089
Troll,NOAA 20,39589,40310
Troll,AURA,41529,42185
Troll,LANDSAT 9,42542,43237
Troll,TERRA,43325,44025
Troll,NOAA 21,43559,44132
Troll,AQUA,45352,45966
Troll,NOAA 20,45534,46250
Troll,AURA,47388,48037
Troll,LANDSAT 9,48752,49281
Troll,TERRA,49196,49917
Troll,NOAA 21,49532,50236
Troll,AQUA,51450,51824
Troll,NOAA 20,51460,52134
Troll,AURA,53233,53918
Troll,METOP-B,53564,54045
Troll,TERRA,55148,55818
Troll,NOAA 21,55506,56235
Troll,NOAA 20,57355,58003
Troll,AURA,59105,59826
Troll,METOP-B,59556,60227
Troll,TERRA,61212,61714
Troll,NOAA 21,61466,62160
Troll,NOAA 20,63226,63895
Troll,METOP-C,63661,64013
Troll,AURA,65045,65750
Troll,METOP-B,65556,66288
Troll,NOAA 21,67398,68053
Troll,NOAA 20,69106,69818
Troll,METOP-C,69661,70283
Troll,AURA,71084,71676
Troll,METOP-B,71547,72261
Troll,NOAA 21,73299,73958
Troll,LANDSAT 9,73880,74006
Troll,NOAA 20,75039,75762
Troll,AQUA,75683,76020
Troll,METOP-C,75685,76409
Troll,AURA,77269,77569
Troll,METOP-B,77515,78185
Troll,NOAA 21,79194,79894
Troll,LANDSAT 9,79848,80402
Troll,NOAA 20,81061,81714
Troll,AQUA,81535,82135
Troll,METOP-C,81706,82435
Troll,METOP-B,83451,84105
Troll,NOAA 21,85126,85856
Troll,TERRA,85747,85791
Troll,LANDSAT 9,85894,86400
