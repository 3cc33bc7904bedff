CUSTOMS DECLARATION 1.1

Holder   Tyne Sinfonia
Date     2027-03-01
From     UK
To       France
Vehicle  NX21 ORC (by truck)

Items    6-20, 22
Total    16 items, 289.580 kg, GBP 341,170.50

Case     Cellos: 6-7
Case     Bass: 8-9
Case     Winds: 10-13
Case     Brass: 14-15
Case     Timpani: 16-17
Case     Harp: 18
Case     Stage: 19-20
Loose    22

No.  Description                            kg        GBP
  6  Cello, T. Dodd, London 1800         2.900  96,000.00
  7  Cello, K. Becker, 2004              3.100  31,000.00
  8  Double bass, J. Lott, London 1840  11.500  78,000.00
  9  Bass stool                          6.200     240.00
 10  Flute, Powell, no. 14022            0.480  14,500.00
 11  Oboe, Lorée, no. TR41               0.700   7,800.00
 12  Clarinet in A, Buffet, no. 702118   0.850   4,900.00
 13  Bassoon, Heckel, no. 12873          3.400  46,000.00
 14  Horn, Alexander 103, no. 21540      2.600   9,800.00
 15  Trumpet in C, Bach, no. 688120      1.100   3,400.00
 16  Timpano 29 inch, Adams             52.000   5,600.00
 17  Timpano 26 inch, Adams             47.000   5,200.00
 18  Harp, Lyon & Healy 23, no. 14480   37.000  34,000.00
 19  Music stands, 24                   61.500   1,680.00
 20  Conductor's podium                 28.000     950.00
 22  Scores and parts                   31.250   2,100.50

Signed   ______________________________
