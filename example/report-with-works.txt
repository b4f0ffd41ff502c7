Bauhinia Court: leak hot spots
==============================
Tickets reported from 2026-01-12 to 2026-12-03.

                          Tickets        HK$
In hot spots                   10  30,900.50
Separate complaints             6   8,300.00
Not from a stack or wall        1     380.00
Total                          17  39,580.50

Not billed yet: 1 ticket.

Not from a stack or wall in the layout: door lock (1).

Action list
===========
Quiet means no call for more than 90 days, counted to 2026-12-03.

Tower    Name   Kind           Hot spots        HK$  Status    Flats waiting  Last call   See
Tower 2  K1     kitchen drain          1   2,200.00  open                  2  2026-12-03  #3
Tower 1  South  outside wall           1  14,650.50  ordered               3  2026-08-25  #2
Tower 1  S1     soil pipe              1  14,050.00  repaired              0  2026-04-14  #1

Shared works
============
Works on the stacks and walls themselves, and the hot spots that came back after them.

Work  Tower    Name   Floors        Ordered     Finished           HK$  Came back
W1    Tower 1  S1     2/F to 5/F    2026-03-23  2026-03-30   18,000.00  #1
W2    Tower 1  S1     G/F to 16/F   2026-04-20  2026-05-18   96,000.00  -
W3    Tower 1  South  11/F to 16/F  2026-09-15  not yet     not billed  -

These works cost HK$114,000.00, which isn't in the totals above.

Hot spots
=========
Complaints on one stack or wall are linked if at most 30 days and 1 floor apart.
A hot spot needs two flats or more. It's a place to inspect, not a diagnosis.

#1 Tower 1, stack S1 (soil pipe)
   Status: repaired.
   4 flats, 5 tickets, HK$14,050.00, from 2026-03-02 to 2026-04-14.
   Flats with complaints: 4 of 25 (16.0%) on this stack, 2 of 39 (5.1%) on similar ones.

   Ticket  Reported    Flat   Problem                HK$
   R105    2026-03-02  5/F A  bathroom ceiling  3,200.00
   R106    2026-03-09  3/F A  bathroom ceiling  2,800.00
   R107    2026-03-21  3/F B  toilet backflow     950.00
   R108    2026-04-08  5/F A  bathroom ceiling  4,100.00
   R109    2026-04-14  2/F A  bathroom ceiling  3,000.00

#2 Tower 1, wall South (outside wall)
   Status: ordered.
   3 flats, 3 tickets, HK$14,650.50, from 2026-08-24 to 2026-08-25.
   Flats with complaints: 3 of 25 (12.0%) on this wall, 2 of 39 (5.1%) on similar ones.

   Ticket  Reported    Flat    Problem              HK$
   R112    2026-08-24  12/F C  damp wall       5,600.00
   R113    2026-08-25  15/F C  window seepage  4,750.50
   R114    2026-08-25  15/F D  window seepage  4,300.00

#3 Tower 2, stack K1 (kitchen drain)
   Status: open.
   2 flats, 2 tickets, HK$2,200.00, from 2026-11-16 to 2026-12-03.
   Flats with complaints: 2 of 6 (33.3%) on this stack, 2 of 58 (3.4%) on similar ones.
   These tickets fit wall South (outside wall) just as well.

   Ticket  Reported    Flat   Problem           HK$
   R116    2026-11-16  2/F A  damp wall    2,200.00
   R117    2026-12-03  1/F A  damp wall  not billed

Repeat repairs
==============
The same problem in the same flat, within 365 days after a repair.

Flat           Problem           Repair  Finished    Days lasted  Next ticket       HK$  Hot spot
Tower 2 7/F B  bathroom ceiling  R103    2026-01-20           20  R104         2,600.00  -
Tower 1 5/F A  bathroom ceiling  R105    2026-03-06           33  R108         4,100.00  #1

The repeats cost HK$6,700.00, which is already in the totals above.

Stacks and walls
================
Flats with a complaint that each may have caused, beside the others of its kind.

Tower    Name   Kind                     Flats          Similar  Ratio
Tower 1  S1     soil pipe      4 of 25 (16.0%)   2 of 39 (5.1%)   3.1x
Tower 1  S2     soil pipe       1 of 25 (4.0%)  5 of 39 (12.8%)   0.3x
Tower 1  K1     kitchen drain   0 of 25 (0.0%)  4 of 39 (10.3%)   0.0x
Tower 1  K2     kitchen drain   2 of 25 (8.0%)   2 of 39 (5.1%)   1.6x
Tower 1  North  outside wall    0 of 25 (0.0%)  5 of 39 (12.8%)   0.0x
Tower 1  South  outside wall   3 of 25 (12.0%)   2 of 39 (5.1%)   2.3x
Tower 2  S1     soil pipe       1 of 14 (7.1%)  5 of 50 (10.0%)   0.7x
Tower 2  K1     kitchen drain   2 of 6 (33.3%)   2 of 58 (3.4%)   9.7x
Tower 2  K2     kitchen drain    0 of 8 (0.0%)   4 of 56 (7.1%)   0.0x
Tower 2  South  outside wall   2 of 14 (14.3%)   3 of 50 (6.0%)   2.4x

Towers
======
Under a flat:           its number of tickets, . for none, blank if there's no such flat
Under a stack or wall:  #1 where hot spot 1 is, and otherwise | for a stack and : for a wall
Under HK$:              what the floor's tickets cost

Tower 1
   Floor  A  B  C  D    S1  S2  K1  K2  North  South       HK$
      16  .     .       |   |   |   |   :      :
      15  .  .  1  1    |   |   |   |   :      #2     9,050.50
      12  .  .  1  .    |   |   |   |   :      #2     5,600.00
      11  .  1  .  .    |   |   |   |   :      :      1,500.00
      10  .  .  .  .    |   |   |   |   :      :
       9  .  .  1  .    |   |   |   |   :      :      2,400.00
       8  .  .  .  1    |   |   |   |   :      :        380.00
       7  .  .  .  .    |   |   |   |   :      :
       6  .  .  .  .    |   |   |   |   :      :
       5  2  .  .  .    #1  |   |   |   :      :      7,300.00
       3  1  1  .  .    #1  |   |   |   :      :      3,750.00
       2  1  .  .  .    #1  |   |   |   :      :      3,000.00
       1  .  .  .  .    |   |   |   |   :      :
       G                |   |   |   |   :      :

Tower 2
   Floor  A  B    S1  K1  K2  South       HK$
       8  .  .    |       |   :
       7  .  4    |       |   :      4,400.00
       6  .  .    |       |   :
       5  .  .    |       |   :
       3  .  .    |   |       :
       2  1  .    |   #3      :      2,200.00
       1  1  .    |   #3      :          0.00
       G          |   |       :
