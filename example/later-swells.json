{
  "computed_at": "2027-01-08T00:30:00Z",
  "start": "2027-01-08T00:00:00Z",
  "hours": 12,
  "regions": {
    "sydney": {
      "trade-swell": {
        "arrives": "2027-01-07T22:00:00Z",
        "direction": 80,
        "period": 8,
        "heights": [0.9, 0.9, 0.9, 0.9, 0.8, 0.8, 0.8, 0.8, 0.7, 0.7, 0.7, 0.6, 0.6, 0.6]
      },
      "tasman-low": {
        "arrives": "2027-01-08T05:00:00Z",
        "direction": 165,
        "period": 12.5,
        "heights": [0.8, 1.3, 1.8, 2.1, 2.0, 1.8, 1.5, 1.2, 1.0]
      }
    }
  }
}
