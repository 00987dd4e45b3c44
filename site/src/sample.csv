timestamp,latitude,longitude,satellites
2026-05-04 00:00,61.42538,11.05733,5
2026-05-04 02:00,61.42895,11.05647,7
2026-05-04 04:00,61.43094,11.05245,9
2026-05-04 06:00,61.42974,11.03634,11
2026-05-04 08:00,61.43136,11.03548,9
2026-05-04 10:00,61.43274,11.03376,7
2026-05-04 12:00,61.43320,11.03284,6
2026-05-04 14:00,61.43354,11.02857,11
2026-05-04 16:00,61.43427,11.02234,5
2026-05-04 18:00,61.43881,11.01114,7
2026-05-04 20:00,61.44259,11.00490,6
2026-05-04 22:00,61.43982,11.00396,9
2026-05-05 00:00,61.43687,11.00209,10
2026-05-05 02:00,61.43729,10.99532,11
2026-05-05 02:00,61.45977,10.97088,4
2026-05-05 04:00,61.43088,10.98237,10
2026-05-05 06:00,61.43072,10.97116,6
2026-05-05 08:00,61.43082,10.96989,5
2026-05-05 10:00,61.43017,10.96957,5
2026-05-05 12:00,61.42912,10.96682,5
2026-05-05 14:00,61.42877,10.96292,9
2026-05-05 16:00,61.42432,10.95723,6
2026-05-05 18:00,61.42163,10.96773,10
2026-05-05 20:00,61.42220,10.97836,8
2026-05-05 22:00,61.41419,10.98593,11
2026-05-06 00:00,61.40600,10.97899,10
2026-05-06 02:00,61.35525,10.85065,3
2026-05-06 04:00,61.39704,10.99173,7
2026-05-06 06:00,61.39429,10.99829,7
2026-05-06 08:00,61.39326,10.99788,11
2026-05-06 10:00,61.39280,11.00043,5
2026-05-06 12:00,61.39285,11.00129,8
2026-05-06 14:00,61.39171,11.00275,6
2026-05-06 16:00,61.38844,11.00791,7
2026-05-06 18:00,61.39068,11.02300,7
2026-05-06 20:00,61.38829,11.02790,7
2026-05-06 22:00,61.38654,11.04223,5
2026-05-07 00:00,61.38767,11.04788,10
2026-05-07 02:00,61.39405,11.05221,7
2026-05-07 04:00,61.39349,11.05843,10
2026-05-07 06:00,61.39584,11.06638,10
2026-05-07 08:00,61.39704,11.06717,8
2026-05-07 10:00,61.39722,11.07168,6
2026-05-07 12:00,61.39780,11.07241,11
2026-05-07 14:00,61.39778,11.07391,6
2026-05-07 16:00,61.40081,11.08805,9
2026-05-07 18:00,61.40160,11.09707,5
2026-05-07 20:00,61.39719,11.10988,11
2026-05-07 22:00,61.39803,11.11536,5
2026-05-08 00:00,61.39528,11.11313,10
2026-05-08 02:00,61.38634,11.11118,8
2026-05-08 04:00,61.39130,11.11776,8
2026-05-08 06:00,61.39283,11.13344,11
2026-05-08 08:00,61.39216,11.13722,6
2026-05-08 10:00,61.39171,11.13989,9
2026-05-08 12:00,61.39138,11.14244,6
2026-05-08 14:00,61.39099,11.14685,10
2026-05-08 16:00,61.39707,11.15874,8
2026-05-08 18:00,61.38899,11.16162,9
2026-05-08 20:00,,,0
2026-05-08 22:00,61.39462,11.16147,11
2026-05-09 00:00,61.40097,11.16830,8
2026-05-09 02:00,61.40527,11.16866,10
2026-05-09 04:00,61.40910,11.18091,7
2026-05-09 06:00,61.41266,11.19652,6
2026-05-09 08:00,61.41354,11.19495,11
2026-05-09 10:00,61.41366,11.19034,10
2026-05-09 12:00,61.41477,11.19217,6
2026-05-09 14:00,61.41655,11.19481,9
2026-05-09 16:00,61.42388,11.19796,10
2026-05-09 18:00,61.42452,11.18051,6
2026-05-09 20:00,61.43216,11.17915,9
2026-05-09 22:00,61.48655,11.36575,3
2026-05-10 00:00,61.43868,11.15791,8
2026-05-10 02:00,61.44217,11.14483,10
2026-05-10 04:00,61.44158,11.12734,8
2026-05-10 06:00,61.44786,11.13908,6
2026-05-10 08:00,61.44792,11.13622,5
2026-05-10 10:00,61.44838,11.13561,6
2026-05-10 12:00,61.44920,11.13433,10
2026-05-10 14:00,61.44754,11.13422,8
2026-05-10 16:00,61.45086,11.12351,6
2026-05-10 18:00,61.45330,11.11191,6
2026-05-10 20:00,61.45558,11.09784,7
2026-05-10 22:00,61.45180,11.09019,9
2026-05-11 00:00,61.45096,11.08045,5
2026-05-11 02:00,61.45100,11.07362,7
2026-05-11 04:00,61.45091,11.06387,8
2026-05-11 06:00,61.45500,11.05239,10
2026-05-11 08:00,61.45316,11.05018,8
2026-05-11 10:00,61.45191,11.04961,9
2026-05-11 12:00,61.45072,11.04992,5
2026-05-11 14:00,61.44990,11.05113,8
2026-05-11 16:00,61.44947,11.04240,10
2026-05-11 18:00,61.44981,11.04810,8
2026-05-11 20:00,61.44545,11.04312,6
2026-05-11 22:00,61.44007,11.04188,6
2026-05-12 00:00,61.43600,11.04278,11
2026-05-12 02:00,61.43393,11.02860,9
2026-05-12 04:00,61.43461,11.02095,10
2026-05-12 06:00,61.42698,11.01588,6
2026-05-12 08:00,61.42746,11.01447,10
2026-05-12 10:00,61.42558,11.01358,9
2026-05-12 12:00,61.42590,11.01207,6
2026-05-12 14:00,61.42524,11.01021,5
2026-05-12 16:00,61.42613,10.99583,9
2026-05-12 18:00,61.42784,10.98340,10
2026-05-12 20:00,61.42129,10.97832,6
2026-05-12 22:00,61.42297,10.98755,10
2026-05-13 00:00,61.41713,10.98734,7
2026-05-13 02:00,61.41694,10.99475,10
2026-05-13 04:00,61.41364,10.99991,9
2026-05-13 06:00,61.41238,11.00558,10
2026-05-13 08:00,61.41122,11.00866,6
2026-05-13 08:00,61.41122,11.00866,6
2026-05-13 10:00,61.41271,11.00854,5
2026-05-13 12:00,61.41358,11.00993,6
2026-05-13 14:00,61.41262,11.01000,8
2026-05-13 16:00,61.40930,11.01229,10
2026-05-13 18:00,61.40294,11.01530,11
2026-05-13 20:00,61.39733,11.02614,8
2026-05-13 22:00,61.40108,11.03076,10
2026-05-14 00:00,61.39967,11.04135,6
2026-05-14 02:00,61.40431,11.04629,6
2026-05-16 14:00,61.41211,11.08213,5
2026-05-16 16:00,61.41666,11.08382,11
2026-05-16 18:00,61.42445,11.08702,8
2026-05-16 20:00,61.42405,11.09540,9
2026-05-16 22:00,61.42231,11.10439,10
2026-05-17 00:00,61.42236,11.11020,9
2026-05-17 02:00,61.42333,11.12512,9
2026-05-17 04:00,61.42107,11.13342,6
2026-05-17 06:00,61.41983,11.14281,6
2026-05-17 08:00,61.41801,11.14448,8
2026-05-17 10:00,61.41656,11.14617,11
2026-05-17 12:00,61.41521,11.14571,6
2026-05-17 14:00,61.41458,11.14876,7
2026-05-17 16:00,61.40725,11.14358,9
2026-05-17 18:00,61.40666,11.15530,9
2026-05-17 20:00,61.40255,11.16634,9
2026-05-17 22:00,61.39740,11.16012,6
2026-05-18 00:00,61.39704,11.14509,9
2026-05-18 02:00,61.39279,11.15330,11
2026-05-18 04:00,61.39693,11.13879,10
2026-05-18 06:00,61.40351,11.13385,7
2026-05-18 08:00,61.40333,11.13144,7
2026-05-18 10:00,61.40157,11.13205,5
2026-05-18 12:00,61.39972,11.13078,8
2026-05-18 14:00,61.39919,11.13038,6
2026-05-18 16:00,61.39630,11.12737,9
2026-05-18 18:00,61.39269,11.12263,7
2026-05-18 20:00,61.38043,11.29431,3
2026-05-18 22:00,61.39942,11.12194,9
2026-05-19 00:00,61.40526,11.10834,9
2026-05-19 02:00,61.40665,11.11360,10
2026-05-19 04:00,61.40581,11.10514,5
2026-05-19 06:00,61.40938,11.10138,8
2026-05-19 08:00,61.41117,11.10124,9
2026-05-19 10:00,61.41130,11.09926,5
2026-05-19 12:00,61.41104,11.09764,8
2026-05-19 14:00,61.41118,11.09313,11
2026-05-19 16:00,61.41547,11.07682,9
2026-05-19 18:00,61.41792,11.08588,6
2026-05-19 20:00,61.41595,11.07724,6
2026-05-19 22:00,61.42250,11.07264,10
2026-05-20 00:00,61.42337,11.06712,8
2026-05-20 02:00,61.42033,11.05324,11
2026-05-20 04:00,61.42816,11.05104,11
2026-05-20 06:00,61.42590,11.06061,9
2026-05-20 08:00,61.42786,11.06133,6
2026-05-20 10:00,61.42809,11.06277,10
2026-05-20 12:00,61.42754,11.06578,5
2026-05-20 14:00,61.42777,11.06738,10
2026-05-20 16:00,61.42852,11.07797,5
2026-05-20 18:00,61.43085,11.08976,5
2026-05-20 20:00,61.43079,11.09018,5
2026-05-20 22:00,61.43098,11.08976,10
2026-05-21 00:00,61.43098,11.09010,9
2026-05-21 02:00,61.43080,11.08965,6
2026-05-21 04:00,61.43080,11.08942,8
2026-05-21 06:00,61.43080,11.08953,7
2026-05-21 08:00,61.43096,11.08967,9
2026-05-21 10:00,61.43085,11.09000,6
2026-05-21 12:00,61.43085,11.08947,5
2026-05-21 14:00,61.43097,11.08988,8
2026-05-21 16:00,61.43096,11.08982,10
2026-05-21 18:00,61.43094,11.08960,10
2026-05-21 20:00,61.43081,11.08996,11
2026-05-21 22:00,61.43101,11.08957,11
2026-05-22 00:00,61.43094,11.08951,9
2026-05-22 02:00,61.43081,11.08970,11
2026-05-22 04:00,61.43080,11.08970,5
2026-05-22 06:00,61.43108,11.08976,9
2026-05-22 08:00,61.43084,11.09015,6
2026-05-22 10:00,61.43097,11.08989,11
2026-05-22 12:00,61.43109,11.08966,7
2026-05-22 14:00,61.43094,11.08978,5
2026-05-22 16:00,61.43072,11.08952,11
2026-05-22 18:00,61.43078,11.08951,6
2026-05-22 20:00,61.43082,11.09004,8
2026-05-22 22:00,61.43080,11.09000,5
2026-05-23 00:00,61.43088,11.08952,11
2026-05-23 02:00,61.43065,11.08966,7
2026-05-23 04:00,61.43101,11.08978,5
2026-05-23 06:00,61.43071,11.08971,6
2026-05-23 08:00,61.43070,11.08957,5
2026-05-23 10:00,61.43079,11.09897,5
2026-05-23 12:00,61.43112,11.09946,5
2026-05-23 14:00,61.43228,11.10296,7
2026-05-23 16:00,61.42895,11.11996,11
2026-05-23 18:00,61.43697,11.11491,7
2026-05-23 20:00,61.44220,11.11726,7
2026-05-23 22:00,61.43969,11.12550,7
2026-05-24 00:00,61.43677,11.12382,10
2026-05-24 02:00,61.43449,11.11970,7
2026-05-24 04:00,61.43209,11.11383,5
2026-05-24 06:00,61.43045,11.10744,10
2026-05-24 08:00,61.43131,11.10544,9
2026-05-24 10:00,61.43063,11.10265,6
2026-05-24 12:00,61.43080,11.10104,8
2026-05-24 14:00,61.42882,11.10097,9
2026-05-24 16:00,61.43471,11.09833,11
2026-05-24 18:00,61.42976,11.09671,10
2026-05-24 20:00,61.42418,11.08619,5
2026-05-24 22:00,61.42912,11.07846,10
2026-05-25 00:00,61.43509,11.08057,8
2026-05-25 02:00,61.43549,11.06303,11
2026-05-25 04:00,61.4#?25,11.05737,5
2026-05-25 06:00,61.44558,11.05081,11
2026-05-25 08:00,61.44482,11.05270,8
2026-05-25 10:00,61.44471,11.05351,7
2026-05-25 12:00,61.44533,11.05546,7
2026-05-25 14:00,61.44539,11.05651,7
2026-05-25 16:00,61.43957,11.06114,5
2026-05-25 18:00,61.44144,11.07740,5
2026-05-25 20:00,61.43535,11.07608,7
2026-05-25 22:00,61.42753,11.07229,7
2026-05-26 00:00,61.43038,11.07204,6
2026-05-26 02:00,61.42372,11.08015,10
2026-05-26 04:00,61.43015,11.09309,7
2026-05-26 06:00,61.42803,11.08580,7
2026-05-26 08:00,61.42743,11.08928,11
2026-05-26 10:00,61.42627,11.09074,11
2026-05-26 12:00,61.42498,11.08755,8
2026-05-26 14:00,61.42339,11.08771,8
2026-05-26 16:00,61.42177,11.09351,7
2026-05-26 18:00,61.42443,11.09819,5
2026-05-26 20:00,61.42148,11.10245,5
2026-05-26 22:00,61.41875,11.11477,5
2026-05-27 00:00,61.41339,11.12062,8
2026-05-27 02:00,61.41118,11.11412,5
2026-05-27 04:00,61.41970,11.11911,6
2026-05-27 06:00,61.42160,11.11150,6
2026-05-27 08:00,61.42070,11.11143,8
2026-05-27 10:00,61.42016,11.10865,8
2026-05-27 12:00,61.42092,11.10497,10
2026-05-27 14:00,61.41960,11.10248,9
2026-05-27 16:00,61.41653,11.11184,11
2026-05-27 18:00,61.41282,11.11056,11
2026-05-27 20:00,61.41362,11.10034,11
2026-05-27 22:00,61.41644,11.10388,8
2026-05-28 00:00,61.42063,11.09921,10
2026-05-28 02:00,61.42601,11.10591,11
2026-05-28 04:00,61.43238,11.09290,10
