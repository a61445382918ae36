# Notes

## Open questions
SPEC.md is a brief, so these were decided here.

- **What is the site's API?** It's taken to be one JSON page for each beach, with GET, a conditional
  PUT and strong ETags. The site has to store the whole page, because the record of the last upload
  is saved in it. A record kept anywhere else could disagree with the page after a crash.
- **Does a swell keep its name from one calculation to the next?** It's assumed so, and that
  `arrives` stays its real arrival once that has passed. A renamed swell gets its corrections
  flagged. One whose first hours were cut off looks as if it's arriving later.
- **When has a swell "really changed"?** The limits in README.md are a first guess, for the
  forecasters to confirm.
- **Should a correction follow a swell that comes earlier?** The spec only says later, so it stays
  at its hour, and is flagged if the swell there is really different.

## Rules that must always hold
1. My correction is never silently dropped. It stays live, or the review list says what became of it.
2. My correction is never applied on top of itself. It's the height that I typed, at one hour, and
   it's never moved twice for one delay.
3. My correction stays live until the swell behind it has really changed, and no longer.
4. Every published beach has exactly one height for each hour of its forecast.
5. An older calculation never replaces a newer one.
6. Hand-written hazard warnings always stay.
