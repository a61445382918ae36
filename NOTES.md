# Notes

## Rules that must always hold
1. My correction is never silently dropped. It stays live, or the review list says what became of it.
   Its flag doesn't go by itself before the hour where it belonged is over. Once it has ended, every
   list in which its beach is published says so, until a calculation over 24 hours newer is saved.
2. My correction is never applied on top of itself. It's the height that I typed, it's never live at
   two hours, and it's never moved twice for one delay. If the forecast has caught up with it, it's
   flagged, and never moved.
3. My correction stays live until the swell behind it has really changed or the forecast has caught
   up with it, and no longer. A forced save judges it just as any other save does.
4. Every published beach has exactly one height for each hour of its forecast.
5. An older calculation never replaces a newer one, even with `--force`.
6. Hand-written hazard warnings always stay.
7. So long as each `--match` save finds its swell's real shift, where my live correction stands doesn't
   depend on how early or late that swell was in between, however runs are mixed. Only a save with
   `--match` ever puts it before the hour that I made it for.
8. Every computed height is the formula's, to the nearest 0.1 m.
9. A live correction that the computed height has left behind is never listed as just `kept` or
   `moved`.
10. With `--match`, whether and where a newer calculation leaves my correction live doesn't depend on
    what its swells are called, or on their heights outside its forecast.
11. With `--match`, corrections that I typed for one swell between two saves move together: those that
    stay live all have the same shift.
12. If nothing else changes, running the same forced command twice saves a beach once at most.
13. A forecast that was over when it was computed is never published.

## Other rules
These are the ones that neither SPEC.md nor README.md gives.

### Input
- Hours are whole hours of UTC. They may be written with any offset, and are printed in UTC.
- A forecast covers 1 hour to 366 days. A swell is up to 50 m high, with a period of up to 60 s, and
  an exposure is 0 to 10. Numbers have at most two decimal places, and an unknown field is refused.
- A `computed_at` that's over 5 minutes ahead of the clock is refused, since it would block real ones.
- A beach's name is percent-encoded in its page's address. One that's empty, `.` or `..` is bad input.
  One that a server could take for another address, such as `x/../a` or `%2e%2e`, is `NOT SAVED`.
- A beach whose region isn't in the swell data is `NOT SAVED`. A region with no swells is flat.

### Saving
- Each request gets 10 s, however large the page is, and up to four tries. A beach is read and merged
  up to five times if its save loses a race or isn't confirmed.
- A page that can't be read is left as it is, and is `NOT SAVED`. That includes one with an hour twice,
  even as `null`, a negative height that would round to 0, or stray digits in `outdated` or
  `last_upload`. It also includes any refusal but a 404, even a 410.
- A beach that's `NOT SAVED` or `NOT CONFIRMED` has no lines, and doesn't stop the others.
- Two calculations with one `computed_at` are the same if they have the same hours, each with the same
  height and swells. Of two that differ, the last to be forced wins. A run without `--force` that finds
  the other is `NOT SAVED`, even if its own unconfirmed save took effect first.

### Corrections
- A page's heights are compared with those that its last upload saved, even if the formula would now
  give others. The swell that was saved as strongest stays the one behind a correction.
- A height for an hour that the last upload didn't have is flagged. So is every height on a page that
  has no `last_upload`.
- A forecaster withdraws a correction by typing the computed height, or by deleting the hour. Typing
  any other height over it, even once it has moved, makes a new one for that hour. To restore a flagged
  one, they type it again and delete the flag.
- A withdrawal is listed as `ended` at once, but its 24 hours run from the next save's calculation.
  If the same height is typed again before that save, the correction never ended.
- A flag whose hours are over is listed until the next save removes it.
- For the limit on the height at the beach, the swells of then and now are both added up with today's
  exposure, and rounded. So a lone swell that grows from 1.24 m to 1.45 m outdates a correction, and one
  to a flat hour lasts until over 0.2 m is computed there. A new exposure, even a lower one, may outdate
  a correction too, but only if a swell has come, gone or changed since it was made.
- A correction whose swell is gone, or counts as gone, is judged at the hour where it stood.
- Every save looks for catching up afresh, so it can flag corrections that an earlier one moved. There,
  0° and 360° are one direction, and the height that a correction corrected is the one that was
  published, whatever the exposure is now.
- `--match` tries swells by the direction and the period that the correction was made for, even if its
  outline is from a later upload.
- If swells tie for a match and none keeps the correction live, its flag has the reason of one that
  runs at that hour, if any does, and then of one whose height is within the limits.
- On a page from an earlier release, an `ended` line with no date counts as ended by the page's
  calculation, and a flag with no `belonged_at` goes by the hour that it names. A correction that such
  a release matched counts its shifts from where it stood then.
