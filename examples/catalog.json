{
  "plans": [
    {"id": "fiber", "price": 60},
    {"id": "tv", "price": 65, "intro": {"price": 25, "months": 12}},
    {"id": "tv-lite", "price": 30, "intro": {"price": 15, "months": 12}, "setup": 20},
    {"id": "stream", "price": 14, "intro": {"price": 7, "months": 6}, "setup": 5},
    {"id": "mobile-basic", "price": 25},
    {"id": "mobile-max", "price": 40},
    {"id": "sports-pack", "price": 10, "requires": [{"plans": ["tv", "stream"]}]},
    {"id": "match-replays", "price": 0, "requires": [{"plans": ["sports-pack"]}]},
    {"id": "movie-app", "price": 12, "free_with": [{"plans": ["fiber"]}, {"plans": ["tv"]}]},
    {"id": "cloud-backup", "price": 5, "free_with": [{"plans": ["fiber"]}]}
  ],
  "bundles": [
    {
      "id": "all-in",
      "needs": [
        {"plans": ["fiber"]},
        {"plans": ["tv", "tv-lite"]},
        {"plans": ["mobile-basic", "mobile-max"]}
      ],
      "discount": {"amount": 35},
      "excludes": ["fiber-and-mobile", "two-lines"]
    },
    {
      "id": "fiber-and-mobile",
      "needs": [{"plans": ["fiber"]}, {"plans": ["mobile-basic", "mobile-max"]}],
      "discount": {"amount": 10},
      "excludes": ["two-lines"]
    },
    {
      "id": "two-lines",
      "needs": [{"plans": ["mobile-basic", "mobile-max"], "count": 2}],
      "discount": {"percent": 20}
    }
  ],
  "commitments": [
    {"id": "tv-contract", "months": 18, "per_month": 8, "cap": 120, "allows": ["tv-lite"]},
    {"id": "fiber-contract", "months": 24, "fee": 150}
  ],
  "gifts": [
    {"id": "tablet", "value": 200, "months": 24}
  ]
}
