{
  "permits": [
    {
      "name": "CP-104",
      "first_day": "2026-01-15",
      "last_day": "2026-06-30",
      "outline": [[512000, 5412000], [512400, 5412000], [512450, 5412200], [512400, 5412400], [512000, 5412400]]
    },
    {
      "name": "CP-104 renewal",
      "first_day": "2026-07-01",
      "last_day": "2026-10-31",
      "outline": [[512000, 5412000], [512400, 5412000], [512400, 5412400], [512000, 5412400]]
    }
  ]
}
