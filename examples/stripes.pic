pace 6

.123456789abcdef.123456789abcdef.
123456789abcdef.123456789abcdef.1
23456789abcdef.123456789abcdef.12
3456789abcdef.123456789abcdef.123
456789abcdef.123456789abcdef.1234
56789abcdef.123456789abcdef.12345
6789abcdef.123456789abcdef.123456
789abcdef.123456789abcdef.1234567
89abcdef.123456789abcdef.12345678
9abcdef.123456789abcdef.123456789
abcdef.123456789abcdef.123456789a
bcdef.123456789abcdef.123456789ab
