pace 4
blank 4

..112233445566778899aabbccddeeff
..112233445566778899aabbccddeeff
11..3322554477669988bbaaddccffee
11..3322554477669988bbaaddccffee
2233..1166774455aabb8899eeffccdd
2233..1166774455aabb8899eeffccdd
332211..77665544bbaa9988ffeeddcc
332211..77665544bbaa9988ffeeddcc
44556677..112233ccddeeff8899aabb
44556677..112233ccddeeff8899aabb
5544776611..3322ddccffee9988bbaa
5544776611..3322ddccffee9988bbaa
667744552233..11eeffccddaabb8899
667744552233..11eeffccddaabb8899
77665544332211..ffeeddccbbaa9988
77665544332211..ffeeddccbbaa9988
8899aabbccddeeff..11223344556677
8899aabbccddeeff..11223344556677
9988bbaaddccffee11..332255447766
9988bbaaddccffee11..332255447766
aabb8899eeffccdd2233..1166774455
aabb8899eeffccdd2233..1166774455
bbaa9988ffeeddcc332211..77665544
bbaa9988ffeeddcc332211..77665544
ccddeeff8899aabb44556677..112233
ccddeeff8899aabb44556677..112233
ddccffee9988bbaa5544776611..3322
ddccffee9988bbaa5544776611..3322
eeffccddaabb8899667744552233..11
eeffccddaabb8899667744552233..11
ffeeddccbbaa998877665544332211..
ffeeddccbbaa998877665544332211..
