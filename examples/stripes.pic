pace 6
# A ramp of grays, from black to white.
color . 000000
color 1 111111
color 2 222222
color 3 333333
color 4 444444
color 5 555555
color 6 666666
color 7 777777
color 8 888888
color 9 999999
color a aaaaaa
color b bbbbbb
color c cccccc
color d dddddd
color e eeeeee
color f ffffff

.123456789abcdef.123456789abcdef.
123456789abcdef.123456789abcdef.1
23456789abcdef.123456789abcdef.12
3456789abcdef.123456789abcdef.123
456789abcdef.123456789abcdef.1234
56789abcdef.123456789abcdef.12345
6789abcdef.123456789abcdef.123456
789abcdef.123456789abcdef.1234567
89abcdef.123456789abcdef.12345678
9abcdef.123456789abcdef.123456789
abcdef.123456789abcdef.123456789a
bcdef.123456789abcdef.123456789ab
