2 finished sessions, 1 pending

step                   reached   share  stopped  pending
0 (session began)            2  100.0%        0        0
1 rom                        2  100.0%        1        1
2 stage name="kernel"        1   50.0%        0        0
3 login                      1   50.0%        -        0

Stopped at step 1 rom, then went silent: 1 session
  on rack-2 (1)
  rack-2, began 2026-03-01T09:00:00.000Z
    +0.300s  step 1      rom
    +1.500s  last heard  log {"text":"training DRAM"}

Reached every step: 1 session
  on rack-1 (1)
  rack-1, began 2026-03-01T09:00:00.000Z
    +40.000s  step 1              rom
    +44.000s  step 2              stage {"name":"kernel"}
    +52.000s  step 3, last heard  login
    +60.000s  end                 power_off

Pending at step 1 rom: 1 session
  on rack-1 (1)
  rack-1, began 2026-03-01T09:09:00.000Z
    +0.200s  step 1, last heard  rom
