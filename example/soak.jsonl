{"time":"2026-03-01T09:00:00Z","console":"rack-1","kind":"power_on","fw":"2.0","rev":"A"}
{"time":"2026-03-01T09:00:00Z","console":"rack-2","kind":"power_on","fw":"2.0","rev":"B"}
{"time":"2026-03-01T09:00:00.200Z","console":"rack-1","kind":"rom"}
{"time":"2026-03-01T09:00:00.400Z","console":"rack-2","kind":"rom"}
{"time":"2026-03-01T09:00:01Z","console":"rack-1","kind":"banner","build":7}
{"time":"2026-03-01T09:00:01Z","console":"rack-2","kind":"banner","build":7.0}
{"time":"2026-03-01T09:00:03.200Z","console":"rack-1","kind":"kernel"}
{"time":"2026-03-01T09:00:04Z","console":"rack-2","kind":"kernel"}
{"time":"2026-03-01T09:00:06Z","console":"rack-2","kind":"panic"}
{"time":"2026-03-01T09:00:11.200Z","console":"rack-1","kind":"login"}
{"time":"2026-03-01T09:00:20Z","console":"rack-1","kind":"power_off"}
{"time":"2026-03-01T09:00:30Z","console":"rack-1","kind":"banner","build":99}
{"time":"2026-03-01T09:01:00Z","console":"rack-1","kind":"power_on","fw":"2.1","rev":"A"}
{"time":"2026-03-01T09:01:00.300900Z","console":"rack-1","kind":"rom"}
{"time":"2026-03-01T09:01:01Z","console":"rack-1","kind":"banner"}
{"time":"2026-03-01T09:01:02Z","console":"rack-1","kind":"banner","build":10}
{"time":"2026-03-01T09:01:03Z","console":"rack-1","kind":"banner","build":11}
{"time":"2026-03-01T09:01:09.300900Z","console":"rack-1","kind":"kernel"}
{"time":"2026-03-01T09:01:15.250Z","console":"rack-2","kind":"rom"}
{"time":"2026-03-01T09:01:17.300900Z","console":"rack-1","kind":"login"}
{"time":"2026-03-01T09:01:19.250Z","console":"rack-2","kind":"kernel"}
{"time":"2026-03-01T09:01:20Z","console":"rack-1","kind":"power_off"}
{"time":"2026-03-01T09:01:26.250Z","console":"rack-2","kind":"login"}
{"time":"2026-03-01T09:01:30Z","console":"rack-2","kind":"power_off"}
{"time":"2026-03-01T09:02:00Z","console":"rack-1","kind":"power_on","rev":"A"}
{"time":"2026-03-01T09:02:00Z","console":"rack-2","kind":"power_on","fw":"2.1","rev":"B"}
{"time":"2026-03-01T09:02:00.250Z","console":"rack-2","kind":"rom"}
{"time":"2026-03-01T09:02:00.500Z","console":"rack-1","kind":"rom"}
{"time":"2026-03-01T09:02:01.500Z","console":"rack-2","kind":"log","text":"training DRAM"}
{"time":"2026-03-01T09:03:00Z","console":"rack-1","kind":"power_on","fw":"2.1","rev":"A"}
{"time":"2026-03-01T09:03:00.900Z","console":"rack-1","kind":"rom"}
{"time":"2026-03-01T09:03:01Z","console":"rack-1","kind":"banner","build":12}
{"time":"2026-03-01T09:08:00Z","console":"rack-2","kind":"power_on","fw":"2.1","rev":"B"}
{"time":"2026-03-01T09:08:00.100Z","console":"rack-2","kind":"rom"}
{"time":"2026-03-01T09:08:01Z","console":"rack-2","kind":"banner","build":null}
{"time":"2026-03-01T09:08:10.100Z","console":"rack-2","kind":"kernel"}
{"time":"2026-03-01T09:08:12Z","console":"rack-2","kind":"panic"}
{"time":"2026-03-01T09:08:20Z","console":"rack-2","kind":"power_off"}
{"time":"2026-03-01T09:09:00Z","console":"rack-2","kind":"power_on","fw":"2.0","rev":"B"}
{"time":"2026-03-01T09:09:00.600Z","console":"rack-2","kind":"rom"}
{"time":"2026-03-01T09:09:01Z","console":"rack-2","kind":"banner","build":7}
{"time":"2026-03-01T09:09:04.100Z","console":"rack-2","kind":"kernel"}
{"time":"2026-03-01T09:09:13.100Z","console":"rack-2","kind":"login"}
{"time":"2026-03-01T09:09:20Z","console":"rack-2","kind":"power_off"}
