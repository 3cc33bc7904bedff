CUSTOMS DECLARATION 1.2

Holder   Tyne Sinfonia
Date     2027-03-01
From     UK
To       France
Vehicle  AF 1281 (by air)

Items    1-5, 21
Total    6 items, 46.350 kg, GBP 410,250.00

Case     Violins: 1-5, 21

No.  Description                               kg         GBP
  1  Violin, J.B. Vuillaume, Paris 1855     0.450  185,000.00
  2  Violin, G. Gagliano, Naples 1790       0.420  140,000.00
  3  Violin, R. Hargrave, 1998              0.440   28,000.00
  4  Violin, P. Beare, 2011                 0.430   24,000.00
  5  Viola, W.E. Hill & Sons, London 1912   0.610   32,000.00
 21  Flight case for the violins           44.000    1,250.00

Signed   ______________________________
