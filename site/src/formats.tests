expect [0.0, 0.0004, 0.0421, 73.69, 12_345.6].map(it => area_number(it))
  == ["0", "under 0.001", "0.042", "73.7", "12,346"]

expect [12.4, 999.7, 12_340.0, 1_234_000.0].map(it => distance(it))
  == ["12 m", "1 km", "12.3 km", "1,234 km"]

expect [1.0, 36.5, 84.0].map(it => span(it)) == ["1 hour", "36.5 hours", "3.5 days"]
expect time.parse("2026-12-04T08:05:09+01:00").map(it => instant(it)) == "4 Dec 2026, 07:05:09"
