# START END MICROAMPS, or pulse NUMBER TIME. Times are microseconds on the bench's clock.
pulse 1 0
0 200000 1000
200000 300000 40000
300000 700000 120000
700000 800000 1000
800000 900000 90000
900000 1000000 1000
pulse 2 1000000
1000000 1100000 1000
