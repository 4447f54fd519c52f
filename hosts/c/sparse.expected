fix 12:00:00.000 39.700000000 -105.000000000 1602.000 m, RTK fixed, 12 satellites, error N 8 E 8 U 12 mm
incomplete: no accuracy
incomplete: no accuracy
incomplete: no accuracy
incomplete: no accuracy
fix 12:00:01.000 39.700000000 -105.000000000 1602.000 m, RTK fixed, 12 satellites, error N 8 E 8 U 12 mm
incomplete: no accuracy
incomplete: no accuracy
incomplete: no accuracy
incomplete: no accuracy
fix 12:00:02.000 39.700000000 -105.000000000 1602.000 m, RTK fixed, 12 satellites, error N 8 E 8 U 12 mm
incomplete: no accuracy
incomplete: no accuracy
incomplete: no accuracy
incomplete: no accuracy
fix 12:00:03.000 39.700000000 -105.000000000 1602.000 m, RTK fixed, 12 satellites, error N 8 E 8 U 12 mm
incomplete: no accuracy
incomplete: no accuracy
incomplete: no accuracy
incomplete: no accuracy
fix 12:00:04.000 39.700000000 -105.000000000 1602.000 m, RTK fixed, 12 satellites, error N 8 E 8 U 12 mm
incomplete: no accuracy
incomplete: no accuracy
incomplete: no accuracy
incomplete: no accuracy
fix 12:00:05.000 39.700000000 -105.000000000 1602.000 m, RTK fixed, 12 satellites, error N 8 E 8 U 12 mm
POINT 39.700000000 -105.000000000 1602.000 m, 6 fixes from 12:00:00.000 to 12:00:05.000, spread N 0.0 E 0.0 U 0.0 mm
