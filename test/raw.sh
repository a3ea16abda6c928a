#!/bin/sh
# Raw recordings from a few receivers, one of which was switched off early, with Windows line ends.
# They're of a hard sill in row 17. With `real 17 17 20 59 100` in place of the echo lines below,
# `--steps 90 --echoes` prints the same values for these columns.
set -eu

awk '{ printf "%s\r\n", $0 }' > sparse.txt <<END
echo 20 0 0 0 0 0 0 0 0 0 0 0 0 0 0 0 -3 -15 -57 -174 -443 -967 -1829 -2987 -4151 -4716 -3854 -870 4220 10168 14573 14930 10235 1977 -6381 -11135 -10199 -4276 3106 7256 5526 -221 -4867 -4694 -789 2655 3028 1380 94 -34 208 151 -281 -1208 -2552 -3175 -1584 1884 4457 3493 -458 -3858 -3662 -301 2932 3191 594 -2293 -3020 -1270 1162 2013 449 -2095 -3015 -1049 2178 3709 2563 816 869 2354 2756 814 -1867 -2892 -1787 -57 793 523 -261
echo 24 0 0 0 0 0 0 0 0 -3 -19 -85 -294 -819 -1897 -3713 -6132 -8282 -8349 -4283 4401 15094 22819 23280 15673 3024 -9341 -15718 -12645 -2173 7754 9082 1537 -6568 -7006 -322 5612 4956 -284 -3925 -2892 506 2370 1454 -428 -973 294 1862 1896 28 -2335 -3370 -2406 -253 1666 2301 1459 -188 -1530 -1771 -968 162 847 637 -471 -1853 -2358 -1184 1130 3013 3462 2997 2672 2504 1568 -393 -2266 -2841 -2151 -948 552 2384 3521 2216 -1644 -5348 -5567 -1772 3070 5228 3413
echo 28 0 0 -7 -71 -409 -1715 -5360 -12325 -20157 -21693 -10366 11832 33831 44327 39632 23150 1512 -16662 -22375 -12700 3655 11862 5364 -7020 -11096 -3187 6885 8170 562 -6692 -6027 965 6401 4826 -1431 -5318 -2917 2525 4703 1447 -3264 -4172 -422 3963 4590 1097 -2868 -3707 -1506 601 315 -1348 -1694 181 2213 1697 -1565 -4699 -4473 -559 4121 6342 5511 3521 2219 1655 673 -1437 -4023 -5393 -3989 172 4851 6817 4435 -771 -5345 -6663 -4460 -248 3806 5488 3486 -1108 -4769 -4341 -234 3781 4227 1080
echo 32 0 0 -7 -71 -409 -1715 -5360 -12325 -20157 -21693 -10366 11832
echo 36 0 0 0 0 0 0 0 0 -3 -19 -85 -294 -819 -1897 -3713 -6132 -8282 -8349 -4283 4401 15094 22819 23280 15673 3024 -9341 -15718 -12645 -2173 7754 9082 1537 -6573 -7024 -370 5494 4688 -833 -4928 -4523 -1825 -477 -1325 -2121 -321 4323 9445 11853 9828 4200 -2398 -7176 -8448 -6107 -1561 2816 4770 3404 -161 -3243 -3262 115 4168 5121 1676 -3493 -6185 -4531 -250 3411 4269 2142 -1458 -4009 -3370 241 3760 3803 181 -3579 -3722 -140 3522 3591 30 -3554 -3514 107 3493 3019
echo 40 0 0 0 0 0 0 0 0 0 0 0 0 0 0 0 -3 -15 -57 -174 -443 -967 -1829 -2987 -4151 -4716 -3858 -889 4156 9985 14120 13952 8394 -1025 -10550 -15868 -14066 -5157 7313 17409 20082 14691 5352 -2733 -7194 -8518 -7224 -2963 3123 7148 5688 -51 -5030 -5683 -3071 -301 1491 3057 4113 2940 -620 -3733 -3584 -926 903 244 -1099 -696 1210 2241 1050 -1185 -2354 -1565 427 2096 2070 50 -2445 -2871 -310 2822 2977 -247 -3190 -2391 1088 2956 1064 -2050 -2553
echo 44 0 0 0 0 0 0 0 0 0 0 0 0 0 0 0 0 0 0 -3 -19 -85 -295 -823 -1911 -3756 -6245 -8545 -8891 -5278 2780 12775 19981 20506 13984 3680 -5307 -8125 -2666 7666 14346 10121 -3182 -14775 -14897 -4416 6674 9662 4547 -2241 -5026 -2929 1260 4164 4021 1381 -1688 -3330 -3084 -1606 140 1148 651 -974 -1959 -815 1678 2996 1608 -1358 -3328 -2631 292 3218 3564 571 -3312 -4191 -896 3193 3680 236 -3137 -2966 -24 2345 2223 366 -1520 -2237 -1248
echo 48 0 0 0 0 0 0 0 0 0 0 0 0 -7 -71 -409 -1715 -5360 -12325 -20157 -21693 -10366 11832 33831 44327 39632 23150 1512 -16662 -22377 -12705 3643 11831 5290 -7181 -11414 -3760 5950 6806 -1188 -8592 -7589 453 7703 8451 4411 1788 3740 6758 5068 -2215 -9548 -10572 -4407 3808 7985 6317 1876 -1311 -2220 -2714 -4089 -4838 -2469 2773 6852 5406 -1315 -7444 -6690 765 7526 6473 -1274 -7369 -5510 1754 6424 4120 -1818 -4971 -2835 1509 3509 1683 -1621 -2964 -1121 1833 2650 435
echo 52 0 0 0 0 0 0 0 0 0 0 0 0 -7 -71 -409 -1715 -5360 -12325 -20157 -21693 -10366 11832 33831 44327 39632 23150 1512 -16662 -22375 -12700 3655 11862 5364 -7020 -11096 -3187 6883 8163 542 -6741 -6130 769 6055 4265 -2261 -6423 -4205 1288 3905 1579 -1742 -1033 4117 9132 9158 3716 -3144 -6916 -6539 -4236 -2117 23 3233 6594 7015 2357 -5379 -10584 -8607 -387 7686 9217 3511 -4075 -7259 -4203 1663 5260 4124 -105 -3590 -3640 -758 2183 2719 857 -1388 -2152 -1184 484
echo 56 0 0 0 0 0 0 0 0 0 0 0 0 0 0 0 0 0 0 -3 -19 -85 -294 -819 -1897 -3713 -6132 -8282 -8349 -4283 4401 15094 22819 23280 15673 3024 -9341 -15718 -12645 -2173 7754 9082 1537 -6569 -7009 -329 5596 4923 -349 -4046 -3105 159 1851 746 -1293 -1885 -456 1574 2403 1581 290 21 1107 2537 2961 1737 -674 -2947 -3628 -2133 701 3111 3568 1661 -1693 -4580 -4994 -2275 1954 4712 4079 828 -2431 -3561 -2265 297 2483 2844 908 -1985 -3245
echo 60 0 0 0 0 0 0 0 0 0 0 0 0 0 0 0 0 0 0 0 0 0 0 0 0 0 -3 -15 -57 -174 -443 -967 -1829 -2987 -4151 -4716 -3854 -870 4220 10168 14573 14930 10235 1977 -6381 -11135 -10199 -4276 3106 7256 5526 -221 -4867 -4694 -793 2638 2979 1267 -130 -423 -383 -627 -1146 -1964 -2936 -2933 -572 3627 6707 5909 1761 -2155 -2721 -255 2147 1908 -637 -2928 -2807 -423 2037 2233 -306 -3458 -4040 -882 3448 4794 1798 -2453 -3820
model 0 39 0 79 70
shot 0 30
shot 10 50
	raw 
END

cat > expected <<END
1337 ms: node 1 went silent with 80 steps to go; kept 2 snapshots, and respaced for 3 slots
1933 ms: node 1 is back with 70 steps to go; kept 0 snapshots, and respaced for 6 slots
+----------------------------------------------------------------+
|                          . : . . . :.                          |
|                             . . .            .                 |
|                                 -     .       . .              |
|                    .                      ..   .               |
|            .               .     .                 :           |
|               . ::....::..:-#*%*# @+.:::-::---.   .   .        |
|                                  .                   .         |
|                                                                |
|                   ..         .  :                              |
|          .                     .                               |
|            .                 ..                                |
|                                                                |
|                                                                |
|                                                                |
|                                                                |
|                                                                |
|                                                                |
|                                                                |
|                                                                |
|                                                                |
+----------------------------------------------------------------+
checksum        ec16899355010b30
steps           90
repeated steps  243
forward pass    953 ms
waiting         1315 ms
total time      4068 ms
slots used      3 of 3 on the fullest node
END

"$PROGRAM" --survey sparse.txt --steps 90 --harder --nodes 3 --slots 3 --crash 1@1200+300 > out
diff expected out
