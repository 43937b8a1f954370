# A little minuet, written for this demo.
parts violin1 violin2 viola cello
bars 1-7 3
bars 8a 3
bars 8b 3
bars 9-16 3
repeat 1 8a ending 8a

violin1 1 1 1 G4
violin1 1 2 1 B4
violin1 1 3 1 D5
violin1 2 1 1.5 E5
violin1 2 2.5 0.5 D5
violin1 2 3 1 C5
violin1 3 1 1 B4
violin1 3 2 1 D5
violin1 3 3 1 G5
violin1 4 1 2 F#5
violin1 4 3 1 D5
violin1 5 1 1 E5
violin1 5 2 1 C5
violin1 5 3 1 A4
violin1 6 1 1 D5
violin1 6 2 1 B4
violin1 6 3 1 G4
violin1 7 1 0.5 A4
violin1 7 1.5 0.5 B4
violin1 7 2 1 C5
violin1 7 3 1 E5
violin1 8a 1 2 D5
violin1 8a 3 1 F#4
violin1 8b 1 3 D5
violin1 9 1 1 B5
violin1 9 2 1 G5
violin1 9 3 1 E5
violin1 10 1 1 A5
violin1 10 2 1 F#5
violin1 10 3 1 D5
violin1 11 1 1 G5
violin1 11 2 1 E5
violin1 11 3 1 C#5
violin1 12 1 2 D5
violin1 12 3 1 C5
violin1 13 1 1 B4
violin1 13 2 1 D5
violin1 13 3 1 G5
violin1 14 1 1 E5
violin1 14 2 1 C5
violin1 14 3 1 A5
violin1 15 1 2 G5
violin1 15 3 1 F#5
violin1 16 1 3 G5

violin2 1 1 1 D4
violin2 1 2 1 G4
violin2 1 3 1 B4
violin2 2 1 2 C5
violin2 2 3 1 A4
violin2 3 1 1 G4
violin2 3 2 1 B4
violin2 3 3 1 D5
violin2 4 1 2 A4
violin2 4 3 1 F#4
violin2 5 1 1 G4
violin2 5 2 1 E4
violin2 5 3 1 F#4
violin2 6 1 1 G4
violin2 6 2 1 D4
violin2 6 3 1 B3
violin2 7 1 1 E4
violin2 7 2 1 A4
violin2 7 3 1 G4
violin2 8a 1 2 F#4
violin2 8a 3 1 D4
violin2 8b 1 3 F#4
violin2 9 1 1 G4
violin2 9 2 1 B4
violin2 9 3 1 G4
violin2 10 1 1 F#4
violin2 10 2 1 A4
violin2 10 3 1 F#4
violin2 11 1 1 E4
violin2 11 2 1 G4
violin2 11 3 1 A4
violin2 12 1 2 F#4
violin2 12 3 1 A4
violin2 13 1 1 G4
violin2 13 2 1 B4
violin2 13 3 1 D5
violin2 14 1 1 C5
violin2 14 2 1 G4
violin2 14 3 1 E4
violin2 15 1 2 B4
violin2 15 3 1 A4
violin2 16 1 3 B4

viola 1 1 2 B3
viola 1 3 1 G3
viola 2 1 1 G4
viola 2 2 1 E4
viola 2 3 1 F#4
viola 3 1 2 D4
viola 3 3 1 B3
viola 4 1 1 D4
viola 4 2 1 C4
viola 4 3 1 A3
viola 5 1 2 C4
viola 5 3 1 D4
viola 6 1 1 B3
viola 6 2 1 G3
viola 6 3 1 D4
viola 7 1 1 C4
viola 7 2 1 E4
viola 7 3 1 C#4
viola 8a 1 2 A3
viola 8a 3 1 C4
viola 8b 1 3 A3
viola 11 1 2 B3
viola 11 3 1 E4
viola 12 1 1 A3
viola 12 2 1 D4
viola 12 3 1 F#4
viola 13 1 2 D4
viola 13 3 1 B3
viola 14 1 1 G3
viola 14 2 1 E4
viola 14 3 1 C4
viola 15 1 2 D4
viola 15 3 1 C4
viola 16 1 3 D4

cello 1 1 2 G2
cello 1 3 1 B2
cello 2 1 2 C3
cello 2 3 1 D3
cello 3 1 1 G3
cello 3 2 1 D3
cello 3 3 1 G2
cello 4 1 1 D3
cello 4 2 1 F#3
cello 4 3 1 D3
cello 5 1 1 C3
cello 5 2 1 A2
cello 5 3 1 D3
cello 6 1 1 G2
cello 6 2 1 B2
cello 6 3 1 E3
cello 7 1 1 C3
cello 7 2 2 A2
cello 8a 1 1 D3
cello 8a 2 1 A2
cello 8a 3 1 D2
cello 8b 1 3 D3
cello 9 1 2 E3
cello 9 3 1 G3
cello 10 1 2 D3
cello 10 3 1 F#3
cello 11 1 2 E3
cello 11 3 1 A2
cello 12 1 1 D3
cello 12 2 1 E3
cello 12 3 1 F#3
cello 13 1 2 G3
cello 13 3 1 B2
cello 14 1 2 C3
cello 14 3 1 A2
cello 15 1 3 D3
cello 16 1 3 G2
