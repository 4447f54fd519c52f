$GNGST,235959.50,9.1,,,,0.008,0.009,0.012*69
$GNGGA,235959.50,3945.000000,N,10500.000000,W,4,12,0.62,1609.340,M,-21.5,M,1.0,0000*64
$GNGSA,A,3,02,05,12,15,18,25,29,,,,,,1.15,0.62,0.97,1*0B
$GNGST,235960.00,9.1,,,,0.008,0.009,0.012*66
$GNGGA,235960.00,3945.000000,N,10500.000000,W,4,12,0.62,1609.342,M,-21.5,M,1.0,0000*69
$GNGSA,A,3,02,05,12,15,18,25,29,,,,,,1.15,0.62,0.97,1*0B
$GNGST,235960.50,9.1,,,,0.008,0.009,0.012*63
$GNGGA,235960.50,3945.000000,N,10500.000000,W,4,12,0.62,1609.344,M,-21.5,M,1.0,0000*6A
$GNGSA,A,3,02,05,12,15,18,25,29,,,,,,1.15,0.62,0.97,1*0B
$GNGST,000000.00,9.1,,,,0.008,0.009,0.012*6D
$GNGGA,000000.00,3945.000000,N,10500.000000,W,4,12,0.62,1609.346,M,-21.5,M,1.0,0000*66
$GNGSA,A,3,02,05,12,15,18,25,29,,,,,,1.15,0.62,0.97,1*0B
$GNGST,000000.50,9.1,,,,0.008,0.009,0.012*68
$GNGGA,000000.50,3945.000000,N,10500.000000,W,4,12,0.62,1609.340,M,-21.5,M,1.0,0000*65
$GNGSA,A,3,02,05,12,15,18,25,29,,,,,,1.15,0.62,0.97,1*0B
$GNGST,000001.50,9.1,,,,0.008,0.009,0.012*69
$GNGGA,000001.50,3945.000000,N,10500.000000,W,4,12,0.62,1609.340,M,-21.5,M,1.0,0000*64
$GNGSA,A,3,02,05,12,15,18,25,29,,,,,,1.15,0.62,0.97,1*0B
