The outlook for tonight's plan:
01:11 to 02:02 Highway 9 lane 0: the water on it is close to freezing, so salt it
01:12 to 02:02 Highway 9 lane 1: the water on it is close to freezing, so salt it
02:02 to 02:11 Highway 9 lane 0: meltwater has refrozen, so salt it
02:02 to 02:11 Highway 9 lane 1: meltwater has refrozen, so salt it
02:11 to 03:40 Highway 9 lane 0: loose snow lies on it, so plow it and then salt it
02:11 to 03:40 Highway 9 lane 1: loose snow lies on it, so plow it and then salt it
03:14 to 07:00 Farm Road lane 0: the snow is deep, so plow it
03:40 to 03:55 Highway 9 lane 0: the snow is deep, so plow it
03:40 to 03:55 Highway 9 lane 1: the snow is deep, so plow it
03:55 to 04:10 Highway 9 lane 1: a ridge lies in the lane, so plow it
04:15 to 05:00 Highway 9 lane 0: loose snow lies on it, so plow it and then salt it
04:30 to 06:00 Highway 9 lane 1: loose snow lies on it, so plow it and then salt it
05:04 to 06:10 Highway 9 lane 0: loose snow lies on it, so plow it and then salt it
06:03 to 06:10 Highway 9 lane 1: loose snow lies on it, so plow it and then salt it
06:10 to 06:25 Highway 9 lane 1: a ridge lies in the lane, so plow it
07:00 to 07:01 Farm Road lane 0: snow is packed to ice, so salt it and then plow
09:00 to 10:05 Farm Road lane 0: the water on it is close to freezing, so salt it
10:00 on       Highway 9 lane 0: the water on it is close to freezing, so salt it
10:05 on       Farm Road lane 0: meltwater has refrozen, so salt it
11:00 on       Highway 9 lane 1: the water on it is close to freezing, so salt it
04:10 on       Mill Street would be blocked
07:00 on       Creek Lane would be blocked
07:00 The pass on Farm Road lane 0 would be 244 kg short
The truck would have 0 kg of salt left.

00:00 Pass on Highway 9 lane 0: 0.0 t of snow moved, 576 kg of salt spread
00:15 Pass on Highway 9 lane 1: 0.0 t of snow moved, 576 kg of salt spread
02:00 Grams per square meter    snow  ridge packed  glaze  water   salt  pavement  freezes
      Highway 9 lane 0 wet         0      0      0     93    305      9    -4.0 C   -1.7 C
      Highway 9 lane 1 wet         0      0      0     89    308      9    -4.0 C   -1.7 C
      Farm Road lane 0 snowy     592      0      8      0      0      0    -4.0 C    0.0 C
    ! Highway 9 lane 0 is due another pass: the water on it is close to freezing, so salt it
    ! Highway 9 lane 1 is due another pass: the water on it is close to freezing, so salt it
      The truck has 4148 kg of salt.

03:55 Pass on Highway 9 lane 0: 89.1 t of snow moved, 864 kg of salt spread
04:00 Grams per square meter    snow  ridge packed  glaze  water   salt  pavement  freezes
      Highway 9 lane 0 glazed    199      0    193    104    243     36    -4.0 C   -9.0 C
      Highway 9 lane 1 glazed   3108   2941    423    249    101      7    -4.0 C   -4.0 C
      Farm Road lane 0 packed   4026      0     74      0      0      0    -4.0 C    0.0 C
    ! Highway 9 lane 1 is due another pass: a ridge lies in the lane, so plow it
    ! Farm Road lane 0 is due its first pass: the snow is deep, so plow it
      The truck has 3284 kg of salt.

04:10 Pass on Highway 9 lane 1: 180.3 t of snow moved, 864 kg of salt spread
06:00 Grams per square meter    snow  ridge packed  glaze  water   salt  pavement  freezes
      Highway 9 lane 0 packed   1207      0    121      0    198     11    -2.0 C   -3.1 C
      Highway 9 lane 1 snowy     727      0     67      0    213     12    -2.0 C   -3.1 C
      Farm Road lane 0 packed   5183      0    217      0      0      0    -2.0 C    0.0 C
    ! Highway 9 lane 0 is due another pass: loose snow lies on it, so plow it and then salt it
    ! Farm Road lane 0 is due its first pass: the snow is deep, so plow it
    ! Mill Street is blocked by a ridge of 217 kg
      The truck has 2420 kg of salt.

06:10 Pass on Highway 9 lane 0: 36.7 t of snow moved, 1152 kg of salt spread
06:25 Pass on Highway 9 lane 1: 50.4 t of snow moved, 1152 kg of salt spread
07:00 Pass on Farm Road lane 0: 45.9 t of snow moved, 116 kg of salt spread, 244 kg SHORT
08:00 Grams per square meter    snow  ridge packed  glaze  water   salt  pavement  freezes
      Highway 9 lane 0 wet         0      0      0      0    162     22    -1.0 C   -8.1 C
      Highway 9 lane 1 wet         0      0      0      0    151     33    -1.0 C  -14.0 C
      Farm Road lane 0 wet         0      0      0      0    206      9    -1.0 C   -2.4 C
    ! Mill Street is blocked by a ridge of 270 kg
    ! Creek Lane is blocked by a ridge of 150 kg
      The truck has 0 kg of salt.

10:00 Grams per square meter    snow  ridge packed  glaze  water   salt  pavement  freezes
      Highway 9 lane 0 wet         0      0      0      0    132     18    -9.0 C   -8.1 C
      Highway 9 lane 1 wet         0      0      0      0    126     27    -9.0 C  -14.0 C
      Farm Road lane 0 wet         0      0      0     31    132      7    -9.0 C   -3.0 C
    ! Highway 9 lane 0 is due another pass: the water on it is close to freezing, so salt it
    ! Farm Road lane 0 is due another pass: the water on it is close to freezing, so salt it
    ! Mill Street is blocked by a ridge of 259 kg
    ! Creek Lane is blocked by a ridge of 144 kg
      The truck has 0 kg of salt.

12:00 Grams per square meter    snow  ridge packed  glaze  water   salt  pavement  freezes
      Highway 9 lane 0 wet         0      0      0     47     68     15   -14.0 C  -14.0 C
      Highway 9 lane 1 wet         0      0      0      0    106     23   -14.0 C  -14.0 C
      Farm Road lane 0 glazed      1      0      0    131     32      7   -14.0 C  -14.0 C
    ! Highway 9 lane 0 is due another pass: the water on it is close to freezing, so salt it
    ! Highway 9 lane 1 is due another pass: the water on it is close to freezing, so salt it
    ! Farm Road lane 0 is due another pass: meltwater has refrozen, so salt it
    ! Mill Street is blocked by a ridge of 249 kg
    ! Creek Lane is blocked by a ridge of 139 kg
      The truck has 0 kg of salt.

