fix 23:59:59.500 39.750000000 -105.000000000 1609.340 m, RTK fixed, 12 satellites, error N 8 E 9 U 12 mm
fix 23:59:60.000 39.750000000 -105.000000000 1609.342 m, RTK fixed, 12 satellites, error N 8 E 9 U 12 mm
fix 23:59:60.500 39.750000000 -105.000000000 1609.344 m, RTK fixed, 12 satellites, error N 8 E 9 U 12 mm
fix 00:00:00.000 39.750000000 -105.000000000 1609.346 m, RTK fixed, 12 satellites, error N 8 E 9 U 12 mm
POINT 39.750000000 -105.000000000 1609.343 m, 4 fixes from 23:59:59.500 to 00:00:00.000, spread N 0.0 E 0.0 U 2.6 mm
incomplete: no satellite report
restart: the instant was incomplete
incomplete: no satellite report
restart: the instant was incomplete
