$GNGGA,120000.00,3942.0000000,N,10500.0000000,W,4,12,0.62,1602.000,M,-21.500,M,1.0,0000*68
$GNGSA,A,3,02,05,12,15,18,25,29,,,,,,1.15,0.62,0.97,1*0B
$GNGST,120000.00,9.1,,,,0.008,0.008,0.012*6F
$GNGGA,120000.20,3942.0000000,N,10500.0000000,W,4,12,0.62,1602.000,M,-21.500,M,1.0,0000*6A
$GNGGA,120000.40,3942.0000000,N,10500.0000000,W,4,12,0.62,1602.000,M,-21.500,M,1.0,0000*6C
$GNGGA,120000.60,3942.0000000,N,10500.0000000,W,4,12,0.62,1602.000,M,-21.500,M,1.0,0000*6E
$GNGGA,120000.80,3942.0000000,N,10500.0000000,W,4,12,0.62,1602.000,M,-21.500,M,1.0,0000*60
$GNGGA,120001.00,3942.0000000,N,10500.0000000,W,4,12,0.62,1602.000,M,-21.500,M,1.0,0000*69
$GNGSA,A,3,02,05,12,15,18,25,29,,,,,,1.15,0.62,0.97,1*0B
$GNGST,120001.00,9.1,,,,0.008,0.008,0.012*6E
$GNGGA,120001.20,3942.0000000,N,10500.0000000,W,4,12,0.62,1602.000,M,-21.500,M,1.0,0000*6B
$GNGGA,120001.40,3942.0000000,N,10500.0000000,W,4,12,0.62,1602.000,M,-21.500,M,1.0,0000*6D
$GNGGA,120001.60,3942.0000000,N,10500.0000000,W,4,12,0.62,1602.000,M,-21.500,M,1.0,0000*6F
$GNGGA,120001.80,3942.0000000,N,10500.0000000,W,4,12,0.62,1602.000,M,-21.500,M,1.0,0000*61
$GNGGA,120002.00,3942.0000000,N,10500.0000000,W,4,12,0.62,1602.000,M,-21.500,M,1.0,0000*6A
$GNGSA,A,3,02,05,12,15,18,25,29,,,,,,1.15,0.62,0.97,1*0B
$GNGST,120002.00,9.1,,,,0.008,0.008,0.012*6D
$GNGGA,120002.20,3942.0000000,N,10500.0000000,W,4,12,0.62,1602.000,M,-21.500,M,1.0,0000*68
$GNGGA,120002.40,3942.0000000,N,10500.0000000,W,4,12,0.62,1602.000,M,-21.500,M,1.0,0000*6E
$GNGGA,120002.60,3942.0000000,N,10500.0000000,W,4,12,0.62,1602.000,M,-21.500,M,1.0,0000*6C
$GNGGA,120002.80,3942.0000000,N,10500.0000000,W,4,12,0.62,1602.000,M,-21.500,M,1.0,0000*62
$GNGGA,120003.00,3942.0000000,N,10500.0000000,W,4,12,0.62,1602.000,M,-21.500,M,1.0,0000*6B
$GNGSA,A,3,02,05,12,15,18,25,29,,,,,,1.15,0.62,0.97,1*0B
$GNGST,120003.00,9.1,,,,0.008,0.008,0.012*6C
$GNGGA,120003.20,3942.0000000,N,10500.0000000,W,4,12,0.62,1602.000,M,-21.500,M,1.0,0000*69
$GNGGA,120003.40,3942.0000000,N,10500.0000000,W,4,12,0.62,1602.000,M,-21.500,M,1.0,0000*6F
$GNGGA,120003.60,3942.0000000,N,10500.0000000,W,4,12,0.62,1602.000,M,-21.500,M,1.0,0000*6D
$GNGGA,120003.80,3942.0000000,N,10500.0000000,W,4,12,0.62,1602.000,M,-21.500,M,1.0,0000*63
$GNGGA,120004.00,3942.0000000,N,10500.0000000,W,4,12,0.62,1602.000,M,-21.500,M,1.0,0000*6C
$GNGSA,A,3,02,05,12,15,18,25,29,,,,,,1.15,0.62,0.97,1*0B
$GNGST,120004.00,9.1,,,,0.008,0.008,0.012*6B
$GNGGA,120004.20,3942.0000000,N,10500.0000000,W,4,12,0.62,1602.000,M,-21.500,M,1.0,0000*6E
$GNGGA,120004.40,3942.0000000,N,10500.0000000,W,4,12,0.62,1602.000,M,-21.500,M,1.0,0000*68
$GNGGA,120004.60,3942.0000000,N,10500.0000000,W,4,12,0.62,1602.000,M,-21.500,M,1.0,0000*6A
$GNGGA,120004.80,3942.0000000,N,10500.0000000,W,4,12,0.62,1602.000,M,-21.500,M,1.0,0000*64
$GNGGA,120005.00,3942.0000000,N,10500.0000000,W,4,12,0.62,1602.000,M,-21.500,M,1.0,0000*6D
$GNGSA,A,3,02,05,12,15,18,25,29,,,,,,1.15,0.62,0.97,1*0B
$GNGST,120005.00,9.1,,,,0.008,0.008,0.012*6A
