speed angle flap height   lift   drag  lift/degree
   45   6.0    0   1000  14.53   1.00         1.59
   38   8.5    5    600  15.15   1.14         1.19
   30  17.0    0      0  12.67   2.07        -1.17
   80   2.0    0   2000  21.46   1.67         4.61 extended
   50   4.0    0   5000  10.33   0.72         1.54 clamped
   30   4.0   40      0    nan    nan          nan refused
    8   0.0   10      0  -0.89   0.00        -0.18 extended floored

speed  angle for 10 kN of lift
   60  0.26
   30  9.63 or 20.84 several
   22  16.00 clamped unreachable

speed  trim for 10 kN of lift, below the stall
   60  0.26 rises
   30  9.63 rises elsewhere
   22  16.00 peak clamped unreachable
