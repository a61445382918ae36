{
  "bondi": { "region": "sydney", "exposure": { "e": 0.5, "se": 0.9, "s": 1.0 } },
  "manly": { "region": "sydney", "exposure": { "ne": 0.9, "e": 1.0, "se": 0.6, "s": 0.3 } }
}
