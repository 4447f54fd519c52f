$GNRMC,235952.00,A,3944.3521000,N,10459.4187000,W,0.004,,070127,,,F,V*00
$GNGGA,235952.00,3944.3521000,N,10459.4187000,W,5,12,0.62,1609.340,M,-21.500,M,1.0,0000*68
$GNGSA,A,3,02,05,12,15,18,25,29,,,,,,1.15,0.62,0.97,1*0B
$GNGSA,A,3,65,66,72,81,88,,,,,,,,1.15,0.62,0.97,2*02
$GNGST,235952.00,9.1,,,,0.180,0.180,0.270*60
$GNRMC,235953.00,A,3944.3521003,N,10459.4186998,W,0.004,,070127,,,R,V*1F
$GNGGA,235953.00,3944.3521003,N,10459.4186998,W,4,12,0.62,1609.342,M,-21.500,M,1.0,0000*60
$GNGSA,A,3,02,05,12,15,18,25,29,,,,,,1.15,0.62,0.97,1*0B
$GNGSA,A,3,65,66,72,81,88,,,,,,,,1.15,0.62,0.97,2*02
$GNGST,235953.00,9.1,,,,0.009,0.009,0.014*61
$GNRMC,235954.00,A,3944.3520998,N,10459.4187001,W,0.004,,070127,,,R,V*1A
$GNGGA,235954.00,3944.3520998,N,10459.4187001,W,4,12,0.62,1609.337,M,-21.500,M,1.0,0000*67
$GNGSA,A,3,02,05,12,15,18,25,29,,,,,,1.15,0.62,0.97,1*0B
$GNGSA,A,3,65,66,72,81,88,,,,,,,,1.15,0.62,0.97,2*02
$GNGST,235954.00,9.1,,,,0.009,0.009,0.014*66
$GNRMC,235955.00,A,3944.3521600,N,10459.4187300,W,0.004,,070127,,,R,V*16
$GNGGA,235955.00,3944.3521600,N,10459.4187300,W,4,12,0.62,1609.345,M,-21.500,M,1.0,0000*6E
$GNGSA,A,3,02,05,12,15,18,25,29,,,,,,1.15,0.62,0.97,1*0B
$GNGSA,A,3,65,66,72,81,88,,,,,,,,1.15,0.62,0.97,2*02
$GNGST,235955.00,9.1,,,,0.009,0.009,0.014*67
$GNRMC,235956.00,A,3944.3521602,N,10459.4187297,W,0.004,,070127,,,R,V*18
$GNGGA,235956.00,3944.3521602,N,10459.4187297,W,4,12,0.62,1609.341,M,-21.500,M,1.0,0000*64
$GNGSA,A,3,02,05,12,15,18,25,29,,,,,,1.15,0.62,0.97,1*0B
$GNGSA,A,3,65,66,72,81,88,,,,,,,,1.15,0.62,0.97,2*02
$GNGST,235956.00,9.1,,,,0.008,0.008,0.012*62
$GNRMC,235957.00,A,3944.3521598,N,10459.4187303,W,0.004,,070127,,,R,V*15
$GNGGA,235957.00,3944.3521598,N,10459.4187303,W,4,12,0.62,1609.344,M,-21.500,M,1.0,0000*6C
$GNGSA,A,3,02,05,12,15,18,25,29,,,,,,1.15,0.62,0.97,1*0B
$GNGSA,A,3,65,66,72,81,88,,,,,,,,1.15,0.62,0.97,2*02
$GNGST,235957.00,9.1~~#~
$GNRMC,235958.00,A,3944.3521601,N,10459.4187299,W,0.004,,070127,,,R,V*1B
$GNGGA,235958.00,3944.3521601,N,10459.4187299,W,4,12,0.62,1609.338,M,-21.500,M,1.0,0000*69
$GNGSA,A,3,02,05,12,15,18,25,29,,,,,,1.15,0.62,0.97,1*0B
$GNGSA,A,3,65,66,72,81,88,,,,,,,,1.15,0.62,0.97,2*02
$GNGST,235958.00,9.1,,,,0.008,0.008,0.012*6C
$GNRMC,235959.00,A,3944.3521615,N,10459.4187312,W,0.004,,070127,,,R,V*1D
$GNGGA,235959.00,3944.3521615,N,10459.4187312,W,4,12,0.62,1609.346,M,-21.500,M,1.0,0000*66
$GNGSA,A,3,02,05,12,15,18,25,29,,,,,,1.15,0.62,0.97,1*0B
$GNGSA,A,3,65,66,72,81,88,,,,,,,,1.15,0.62,0.97,2*02
$GNGST,235959.00,9.1,,,,0.008,0.008,0.012*6D
$GNRMC,000000.00,A,3944.3521584,N,10459.4187290,W,0.004,,080127,,,R,V*13
$GNGGA,000000.00,3944.3521584,N,10459.4187290,W,4,12,0.62,1609.340,M,-21.500,M,1.0,0000*61
$GNGSA,A,3,02,05,12,15,18,25,29,,,,,,1.15,0.62,0.97,1*0B
$GNGSA,A,3,65,66,72,81,88,,,,,,,,1.15,0.62,0.97,2*02
$GNGST,000000.00,9.1,,,,0.009,0.009,0.014*6A
$GNRMC,000001.00,A,3944.3521606,N,10459.4187321,W,0.004,,080127,,,R,V*10
$GNGGA,000001.00,3944.3521606,N,10459.4187321,W,4,12,0.62,1609.335,M,-21.500,M,1.0,0000*60
$GNGSA,A,3,02,05,12,15,18,25,29,,,,,,1.15,0.62,0.97,1*0B
$GNGSA,A,3,65,66,72,81,88,,,,,,,,1.15,0.62,0.97,2*02
$GNGST,000001.00,9.1,,,,0.008,0.008,0.012*6D
$GNRMC,000002.00,A,3944.3521592,N,10459.4187283,W,0.004,,080127,,,R,V*14
$GNGGA,000002.00,3944.3521592,N,10459.4187283,W,4,12,0.62,1609.343,M,-21.500,M,1.0,0000*65
$GNGSA,A,3,02,05,12,15,18,25,29,,,,,,1.15,0.62,0.97,1*0B
$GNGSA,A,3,65,66,72,81,88,,,,,,,,1.15,0.62,0.97,2*02
$GNGST,000002.00,9.1,,,,0.008,0.008,0.012*6E
$GNRMC,000003.00,A,3944.3521609,N,10459.4187305,W,0.004,,080127,,,R,V*1B
$GNGGA,000003.00,3944.3521609,N,10459.4187305,W,4,12,0.62,1609.342,M,-21.500,M,1.0,0000*6B
$GNGSA,A,3,02,05,12,15,18,25,29,,,,,,1.15,0.62,0.97,1*0B
$GNGSA,A,3,65,66,72,81,88,,,,,,,,1.15,0.62,0.97,2*02
$GNGST,000003.00,9.1,,,,0.008,0.008,0.012*6F
$GNRMC,000004.00,A,3944.3521600,N,10459.4187301,W,0.004,,080127,,,R,V*11
$GNGGA,000004.00,3944.3521600,N,10459.4187301,W,4,12,0.62,1609.341,M,-21.500,M,1.0,0000*62
$GNGSA,A,3,02,05,12,15,18,25,29,,,,,,1.15,0.62,0.97,1*0B
$GNGSA,A,3,65,66,72,81,88,,,,,,,,1.15,0.62,0.97,2*02
$GNGST,000004.00,9.1,,,,0.008,0.008,0.012*68
