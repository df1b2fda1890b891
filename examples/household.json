{
  "services": [
    {"id": "internet", "plan": "fiber", "since": "2026-05"},
    {"id": "tv", "plan": "tv", "since": "2026-05"},
    {"id": "ana", "plan": "mobile-max", "since": "2025-09"},
    {"id": "ben", "plan": "mobile-max", "since": "2025-09"},
    {"id": "cleo", "plan": "mobile-basic", "since": "2026-08"},
    {"id": "sports", "plan": "sports-pack", "since": "2026-05"},
    {"id": "replays", "plan": "match-replays", "since": "2026-05"},
    {"id": "movies", "plan": "movie-app", "since": "2026-05"},
    {"id": "backup", "plan": "cloud-backup", "since": "2026-05"}
  ],
  "commitments": [
    {"terms": "tv-contract", "since": "2026-05", "services": ["tv"]},
    {"terms": "fiber-contract", "since": "2026-05", "services": ["internet"]}
  ],
  "gifts": [
    {"terms": "tablet", "since": "2026-05", "services": ["internet", "tv"]}
  ]
}
