{
  "permits": [
    {
      "name": "CP-104",
      "first_day": "2026-01-15",
      "last_day": "2026-06-30",
      "outline": [[512000, 5412000], [512400, 5412000], [512450, 5412200], [512400, 5412400], [512000, 5412400]]
    },
    {
      "name": "CP-104 renewal",
      "first_day": "2026-07-01",
      "last_day": "2026-10-31",
      "outline": [[512000, 5412000], [512400, 5412000], [512400, 5412400], [512000, 5412400]]
    }
  ],
  "patches": [
    {
      "name": "Goshawk nest",
      "outline": [[512250, 5412250], [512330, 5412250], [512330, 5412330], [512250, 5412330]]
    }
  ],
  "streams": [
    {
      "name": "Alder Creek",
      "buffer": 30,
      "course": [[511900, 5412100], [512200, 5412100], [512500, 5411950]]
    }
  ]
}
