7 finished sessions, 1 pending

step               power_on.fw  reached   share  stopped  pending  median  slowest
0 (session began)  "2.0"              3  100.0%        0        0       -        -
0 (session began)  "2.1"              3  100.0%        0        0       -        -
0 (session began)  (none)             1  100.0%        0        0       -        -
1 rom              "2.0"              3  100.0%        0        0  0.600s  75.250s
1 rom              "2.1"              3  100.0%        1        1  0.250s   0.300s
1 rom              (none)             1  100.0%        1        0  0.500s   0.500s
2 kernel           "2.0"              3  100.0%        0        0  3.500s   4.000s
2 kernel           "2.1"              2   66.6%        1        0  9.000s  10.000s
2 kernel           (none)             0    0.0%        0        0       -        -
3 login            "2.0"              3  100.0%        -        0  8.000s   9.000s
3 login            "2.1"              1   33.3%        -        0  8.000s   8.000s
3 login            (none)             0    0.0%        -        0       -        -
