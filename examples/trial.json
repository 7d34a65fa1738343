{
  "enrollment": {
    "courses": [
      {"name": "Writing", "dates": {"first": "2026-08-31", "last": "2026-12-11"}, "tuition": 1800, "scale": "semester"},
      {"name": "Statistics I", "dates": {"first": "2026-08-31", "last": "2026-10-16"}, "tuition": 750.50, "scale": "module"},
      {"name": "Statistics II", "dates": {"first": "2026-10-26", "last": "2026-12-11"}, "tuition": 750.50, "scale": "module", "trial_days": 7}
    ],
    "scales": {
      "semester": {"steps": [
        {"through_percent": 0, "refund_percent": 100},
        {"through_percent": 10, "refund_percent": 90},
        {"through_percent": 25, "refund_percent": 50},
        {"through_percent": 50, "refund_percent": 25}
      ]},
      "module": {"measured_over": "course", "steps": [
        {"through_percent": 10, "refund_percent": 100},
        {"through_percent": 50, "refund_percent": 40}
      ]}
    },
    "breaks": [{"first": "2026-09-05", "last": "2026-09-07"}, {"first": "2026-11-21", "last": "2026-11-29"}],
    "leaves": [{"first": "2026-09-14", "last": "2026-09-20"}]
  },
  "departure": {"as_of": "2026-11-04", "last_attendance": "2026-11-01", "notices": ["2026-11-01"]}
}
