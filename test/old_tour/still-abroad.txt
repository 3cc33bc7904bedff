ITEMS STILL ABROAD
Tyne Sinfonia, after 2 crossings

LEFT BEHIND IN France
Entered  crossing 1, UK to France, 2027-03-01
Not on   crossing 2, France to Spain, 2027-03-04
Items    13
Total    1 item, 3.400 kg, GBP 46,000.00
Note     13: being mended

No.  Description                    kg        GBP
 13  Bassoon, Heckel, no. 12873  3.400  46,000.00

IN Spain
Entered  crossing 2, France to Spain, 2027-03-04
Items    1-12, 14-22
Total    21 items, 332.530 kg, GBP 705,420.50

No.  Description                               kg         GBP
  1  Violin, J.B. Vuillaume, Paris 1855     0.450  185,000.00
  2  Violin, G. Gagliano, Naples 1790       0.420  140,000.00
  3  Violin, R. Hargrave, 1998              0.440   28,000.00
  4  Violin, P. Beare, 2011                 0.430   24,000.00
  5  Viola, W.E. Hill & Sons, London 1912   0.610   32,000.00
  6  Cello, T. Dodd, London 1800            2.900   96,000.00
  7  Cello, K. Becker, 2004                 3.100   31,000.00
  8  Double bass, J. Lott, London 1840     11.500   78,000.00
  9  Bass stool                             6.200      240.00
 10  Flute, Powell, no. 14022               0.480   14,500.00
 11  Oboe, Lorée, no. TR41                  0.700    7,800.00
 12  Clarinet in A, Buffet, no. 702118      0.850    4,900.00
 14  Horn, Alexander 103, no. 21540         2.600    9,800.00
 15  Trumpet in C, Bach, no. 688120         1.100    3,400.00
 16  Timpano 29 inch, Adams                52.000    5,600.00
 17  Timpano 26 inch, Adams                47.000    5,200.00
 18  Harp, Lyon & Healy 23, no. 14480      37.000   34,000.00
 19  Music stands, 24                      61.500    1,680.00
 20  Conductor's podium                    28.000      950.00
 21  Flight case for the violins           44.000    1,250.00
 22  Scores and parts                      31.250    2,100.50
