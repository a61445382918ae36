# Surf Forecast Refresh
A command that works out hourly wave heights for each beach, merges them with the forecasters'
corrections on the live site, saves each beach conditionally, and prints a review list.

## Running it
This builds it, and runs it against a stand-in for the site. Run one line at a time.

    stet build
    python3 example/demo_site.py 8080 &
    SITE_URL=http://127.0.0.1:8080 SITE_TOKEN=demo tmp/main example/swells.json example/beaches.json
    kill $!

That prints `bondi: saved` and `manly: saved`. Once there are corrections, the list looks like this:

    bondi: saved
      2027-01-08T01:00:00Z  0.60 m  kept      its swell is much the same
      2027-01-08T06:00:00Z  2.60 m  OUTDATED  its swell's height has changed
      2027-01-08T06:00:00Z  1.80 m  moved     made for 2027-01-08T04:00:00Z, but its swell is later
    manly: saved

It exits with 0 if every beach has this calculation or a newer one, with 1 if any is `NOT SAVED` or
`NOT CONFIRMED`, and with 2 for bad input, before anything is sent. It's safe to run again.

## Input
- [The swell data](example/swells.json) says when it was computed, which hours to publish, and each
  region's swells. Each has a name, an arrival hour, the direction that it comes from in whole
  degrees, a period in seconds, and an offshore height in metres for each hour from its arrival.
- [The beaches](example/beaches.json) each have a region and an exposure. That's the share of a
  swell's height that reaches the beach from `n`, `ne`, `e`, `se`, `s`, `sw`, `w` and `nw`. A point
  that's left out is 0, and directions in between are interpolated exactly.

An hour's height is √Σ (height × share)² × period / 10 over its swells. It's rounded once, to the
nearest 0.1 m, and an exact half goes up. The strongest swell is the one with the largest term in
that sum, or the first by name on a tie.

### If you supply the swell data
A swell is known by its name, and `arrives` is its real arrival. So keep its name from one
calculation to the next, and keep its first hours after they've passed.
- **If you rename a swell,** it counts as gone. Its corrections are taken off the site as `OUTDATED`,
  and don't come back if you restore the name.
- **If you cut off its first hours** and move `arrives` to match, it looks late by that many hours.
  Its corrections move that much later, and are judged there. So each is either live at the wrong
  hour or `OUTDATED`. If you leave `arrives` as it was, the swell's heights are published too early.

## The site
`GET /beaches/NAME` returns a JSON page with a strong ETag, or 404. `PUT /beaches/NAME` stores the
whole page, and answers 412 if its `If-Match` or `If-None-Match: *` fails. Both get `SITE_TOKEN` as
a bearer token.

| Field of a page | What it holds |
|-|-|
| `heights` | The live values, as in `{"2027-01-08T06:00:00Z": 2.30}`. Forecasters edit these. |
| `warnings` | Hazard warnings, in any shape. They're written back as they came, as is any field not listed here. |
| `outdated` | The flagged corrections, each with `at`, `height` and `reason`. |
| `last_upload` | The command's record of what it computed and published. Nobody else should edit it. |

## Corrections
A live height that differs from the last upload is a correction. The swell behind it is the one that
was strongest at that beach and hour. It belongs at the hour that it was made for, plus however late
that swell is now, compared with when it was made. So it comes back when a delay shrinks, but it
doesn't follow an early swell to before that hour. Each refresh judges it where it belongs:
- **kept**, at the hour that it was made for, and exactly the height that was typed.
- **moved**, to as many hours after that as its swell is late.
- **OUTDATED**, if its swell is gone or has really changed, or the hour where it belongs is outside
  the forecast or goes to another correction. The computed height goes live, and the correction
  doesn't come back by itself. The flag names the hour where it stood, and stays until that's over
  or a forecaster deletes it.
- **ended**, if it belongs outside the forecast, and both that hour and the one where it stood are
  over. It's also ended if a forecaster has changed or removed it.

A swell has really changed if, since the correction was made, its period differs by over 2 s, its
direction by over 20°, or its height by over 20% and over 0.2 m. The same limit applies to the
height that all the swells add up to at the beach.

## What's proved, and what's tested
Proved of every save that the command sends:
- The page has one height for each hour of its calculation, and for no other.
- Its calculation is newer than the one on the page that was read, and its warnings are that page's.

Proved of every calculation, given the swells that were found for each hour:
- Each height is the formula's, rounded as above.
- The swell that's recorded as strongest has the largest term, and is the first by name on a tie.

Proved of the merge of any page with any calculation:
- Each correction stays live, is flagged, or is recorded as ended because its hour is over. None is
  used twice, and no flag is removed before its hour is over.
- Each height that's published is either the computed one or a correction's, unchanged.
- A live correction is at the hour that it was made for, plus however late its swell is now, and
  never earlier. Where earlier delays had left it makes no difference to that hour.
- A correction stays live only while its swell is within the limits above. It then does stay live,
  unless its hour is outside the forecast or goes to a correction that stood nearer to it, or as
  near and earlier.

Only tested: finding each hour's swells, and their arrivals, in the swell data; finding on the page
which swell a correction was made for; reading and writing JSON; the printed list; and the
conditional requests, which make sure that a save replaces the page that was read. Those are tested
with a forecaster and two runs acting at once, and with lost replies, late saves and kills.

Checked as it runs: the ranges of the input and of each page.
