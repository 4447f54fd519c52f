fix 23:59:52.000 39.739201667 -104.990311667 1609.340 m, RTK float, 12 satellites, error N 180 E 180 U 270 mm
restart: the quality rating is too low
fix 23:59:53.000 39.739201672 -104.990311663 1609.342 m, RTK fixed, 12 satellites, error N 9 E 9 U 14 mm
fix 23:59:54.000 39.739201663 -104.990311668 1609.337 m, RTK fixed, 12 satellites, error N 9 E 9 U 14 mm
fix 23:59:55.000 39.739202667 -104.990312167 1609.345 m, RTK fixed, 12 satellites, error N 9 E 9 U 14 mm
restart: the pole moved
fix 23:59:56.000 39.739202670 -104.990312162 1609.341 m, RTK fixed, 12 satellites, error N 8 E 8 U 12 mm
incomplete: no accuracy
restart: the instant was incomplete
fix 23:59:58.000 39.739202668 -104.990312165 1609.338 m, RTK fixed, 12 satellites, error N 8 E 8 U 12 mm
fix 23:59:59.000 39.739202692 -104.990312187 1609.346 m, RTK fixed, 12 satellites, error N 8 E 8 U 12 mm
fix 00:00:00.000 39.739202640 -104.990312150 1609.340 m, RTK fixed, 12 satellites, error N 9 E 9 U 14 mm
fix 00:00:01.000 39.739202677 -104.990312202 1609.335 m, RTK fixed, 12 satellites, error N 8 E 8 U 12 mm
fix 00:00:02.000 39.739202653 -104.990312138 1609.343 m, RTK fixed, 12 satellites, error N 8 E 8 U 12 mm
fix 00:00:03.000 39.739202682 -104.990312175 1609.342 m, RTK fixed, 12 satellites, error N 8 E 8 U 12 mm
POINT 39.739202669 -104.990312169 1609.341 m, 6 fixes from 23:59:58.000 to 00:00:03.000, spread N 2.1 E 2.0 U 3.9 mm
fix 00:00:04.000 39.739202667 -104.990312168 1609.341 m, RTK fixed, 12 satellites, error N 8 E 8 U 12 mm
