{"time":"2026-03-01T09:00:00Z","console":"rack-1","kind":"power_on"}
{"time":"2026-03-01T09:00:00Z","console":"rack-2","kind":"power_on"}
{"time":"2026-03-01T09:00:00.2Z","console":"rack-1","kind":"rom"}
{"time":"2026-03-01T09:00:00.3Z","console":"rack-2","kind":"rom"}
{"time":"2026-03-01T09:00:01.5Z","console":"rack-2","kind":"log","text":"training DRAM"}
{"time":"2026-03-01T09:00:04Z","console":"rack-1","kind":"stage","name":"kernel"}
{"time":"2026-03-01T09:00:06Z","console":"rack-1","kind":"panic","text":"no root device"}
{"time":"2026-03-01T09:00:40Z","console":"rack-1","kind":"rom"}
{"time":"2026-03-01T09:00:44Z","console":"rack-1","kind":"stage","name":"kernel"}
{"time":"2026-03-01T09:00:52Z","console":"rack-1","kind":"login"}
{"time":"2026-03-01T09:01:00Z","console":"rack-1","kind":"power_off"}
{"time":"2026-03-01T09:09:00Z","console":"rack-1","kind":"power_on"}
{"time":"2026-03-01T09:09:00.2Z","console":"rack-1","kind":"rom"}
