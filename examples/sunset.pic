lead 32
pace 5
blank 4

111111111111111111111111111111111111111111111111
111111111111111111111111111111111111111111111111
111111111111111111111111111111111111111111111111
111111111111111111111111111111111111111111111111
111111111111111111111111111111111111111111111111
222222222222222222222222222222222222222222222222
222222222222222222222222222222222222222222222222
222222222222222222222444444422222222222222222222
222222222222222222244666666644222222222222222222
222222222222222222466666666666422222222222222222
222222222222222224666666666666642222222222222222
222222222222222246666666666666664222222222222222
222222222222222246666666666666664222222222222222
333333333333333466666666666666666433333333333333
333333333333333466666666666666666433333333333333
333333333333333466666666666666666433333333333333
333333333333333466666666666666666433333333333333
333333333333333466666666666666666433333333333333
333333333333333466666666666666666433333333333333
333333333333333466666666666666666433333333333333
aaaaaaaaaaaaaaaaaaaa666666666aaaaaaaaaaaaaaaaaaa
aaaaaaaaaaaaaaaaaaaaaaa666aaaaaaaaaaaaaaaaaaaaaa
aaaaaaaaaaaaaaaaaa6666666666666aaaaaaaaaaaaaaaaa
aaaaaaaaaaaaaaaaaaaaa6666666aaaaaaaaaaaaaaaaaaaa
aaaaaaaaaaaaaaaaaaaaaaaa6aaaaaaaaaaaaaaaaaaaaaaa
aaaaaaaaaaaaaaaaaaa66666666666aaaaaaaaaaaaaaaaaa
aaaaaaaaaaaaaaaaaaaaaa66666aaaaaaaaaaaaaaaaaaaaa
aaaaaaaaaaaaaaaaaaaaaaaaaaaaaaaaaaaaaaaaaaaaaaaa
aaaaaaaaaaaaaaaaaaaa666666666aaaaaaaaaaaaaaaaaaa
aaaaaaaaaaaaaaaaaaaaaaa666aaaaaaaaaaaaaaaaaaaaaa
aaaaaaaaaaaaaaaaaa6666666666666aaaaaaaaaaaaaaaaa
aaaaaaaaaaaaaaaaaaaaa6666666aaaaaaaaaaaaaaaaaaaa
