# Surf Forecast Refresh
This command keeps a surf service's website up to date, without losing its forecasters' work.

The site has a page for each beach, with a wave height for each hour. Those heights are computed from
data about the swells offshore, and are computed again whenever new data comes. In between, a local
forecaster who knows better may type another height on the site. That's called a *correction*.

Each time you run the command, it computes the new heights and publishes them. It keeps a correction
if the swell behind it is much the same, moves it if that swell is now late, and takes it down and
*flags* it as outdated if the swell has really changed. Then it prints a *review list*, which tells
the forecasters what became of each one. It only saves a page if nobody has changed it since it was
read, and otherwise reads it again, so forecasters can go on working while it runs.

## Running it
The command takes a file of swell data and a file of beaches. `SITE_URL` is the site's address, and
`SITE_TOKEN` is its token. This example uses a stand-in for the site, which needs Python 3. Run it in
one shell, from the top of the project.

First build the command, and start the stand-in.

    stet build
    python3 example/demo_site.py 8080 & sleep 1
    export SITE_URL=http://127.0.0.1:8080 SITE_TOKEN=demo

Publish a forecast for two beaches. This prints `bondi: saved` and `manly: saved`.

    tmp/main example/swells.json example/beaches.json

Bondi's surf is forecast to peak at 2.3 m at 06:00. Correct that to 2.6 m, as a forecaster would.

    python3 example/correct.py bondi 2027-01-08T06:00:00Z 2.6

Refresh the site with newer data, in which that swell arrives two hours later.

    tmp/main example/later-swells.json example/beaches.json

That prints this review list. The correction has moved with its swell, so 2.6 m is now live at 08:00.
[Corrections](#corrections) explains the other lines that a list can have.

    bondi: saved
      2027-01-08T08:00:00Z  2.60 m  moved     made for 2027-01-08T06:00:00Z, but its swell is later
    manly: saved

When you've finished, stop the stand-in with `kill $!`.

### Exit codes
The command exits with 0 if every beach now has these heights or newer ones, with 1 if any is
`NOT SAVED` or `NOT CONFIRMED`, and with 2 for bad input, before anything is sent. It's safe to run
again. If the list can't be written, as on a full disk or a closed pipe, it fails after the beaches are
saved. Run it again to get the list. The limit on recovering a lost list is 24 hours: its `ended` lines
go once a calculation is saved that's over 24 hours newer.

## Input
- [The swell data](example/swells.json) says when it was computed, which hours to publish, and each
  region's swells. Each has a name, an arrival hour, the direction that it comes from in whole
  degrees, a period in seconds, and an offshore height in metres for each hour from its arrival.
  It's bad input, even with `--force`, if its last hour is over by its `computed_at`, or its `start` is
  over 7 days after that.
- [The beaches](example/beaches.json) each have a region and an exposure. That's the share of a
  swell's height that reaches the beach from `n`, `ne`, `e`, `se`, `s`, `sw`, `w` and `nw`. A point
  that's left out is 0, and directions in between are interpolated exactly.

An hour's height is √Σ (height × share)² × period / 10 over its swells. It's rounded once, to the
nearest 0.1 m, and an exact half goes up. The strongest swell is the one with the largest term in
that sum, or the first by name on a tie. The heights that one file of swell data gives for a beach are
a *calculation*. Of two calculations, the newer is the one with the later `computed_at`.

### If you supply the swell data
A swell is known by its name, and `arrives` is its real arrival. So keep its name from one
calculation to the next, and keep its first hours after they've passed. If you can't, use
[`--match`](#matching-swells-by-their-shape). Without it:
- **If you rename a swell,** it counts as gone. Its corrections are taken off the site as `OUTDATED`,
  and don't come back if you restore the name.
- **If it arrives over 48 hours later** than it did when a correction was made, it counts as renamed
  for that correction, even if it really is that late. Up to 48 hours, a like swell that's given an
  old name still takes that name's corrections.
- **If you cut off its first hours** and move `arrives` to match, it looks late by that many hours.
  Its corrections move that much later, and are judged there. So each is either live at the wrong
  hour or `OUTDATED`. If you leave `arrives` as it was, the swell's heights are published too early.

## The site
`GET /beaches/NAME` returns a JSON page with a strong ETag, or 404. `PUT /beaches/NAME` stores the
whole page, and answers 412 if its `If-Match` or `If-None-Match: *` fails. Both get `SITE_TOKEN` as
a bearer token.

| Field of a page | What it holds |
|-|-|
| `heights` | The live values, as in `{"2027-01-08T06:00:00Z": 2.30}`. Forecasters edit these. |
| `warnings` | Hazard warnings, in any shape. They're written back as they came, as is any field not listed here. |
| `outdated` | The flagged corrections, each with `at`, `height`, `reason` and `belonged_at`. |
| `last_upload` | The command's record of what it computed and published. Nobody else should edit it. |

A live height is read to the nearest 0.01 m, with an exact half going up, and that counts as what was
typed. Rounding alone is no reason to save. `null` is read as a deleted hour. A negative height makes
the page unreadable, so its beach is `NOT SAVED`.

## Corrections
The *last upload* is what the command last saved on a page. A live height that differs from that is a
correction. The swell behind it is the one that was strongest at that beach and hour. It belongs at the
hour that it was made for, plus however late that swell is now, compared with when it was made. So it
comes back when a delay shrinks, but without `--match` it doesn't follow an early swell to before that
hour, or a late one for over 48 hours. Each refresh judges it where it belongs:
- **kept**, at the hour that it was made for, and exactly the height that was typed.
- **moved**, to as many hours after that as its swell is late, or with `--match`, to an earlier hour.
- **CHECK**, in place of either, while the computed height has left it behind, as after a beach's
  exposure is mended. It stays live, and moves as before. That's when the height now computed at its
  hour differs by over 20% and over 0.2 m from both the correction and the height that was published
  when it was made. Each 20% is of that height, and not of the new one.
- **OUTDATED**, if its swell is gone or has really changed, the forecast has
  [caught up with it](#when-the-forecast-catches-up), or the hour where it belongs is outside the
  forecast or goes to another correction. The computed height goes live, and the correction doesn't
  come back by itself. The flag names the hour where it stood. It stays until both that hour and the
  one where it belonged when it was flagged are over, or a forecaster deletes it.
- **ended**, if it belongs outside the forecast, and both that hour and the one where it stood are
  over. It's also ended if a forecaster has changed or removed it.

An `ended` line stays on the page, and is listed once by each run, until a calculation is saved whose
`computed_at` is over 24 hours after that of the one that ended it. The clock plays no part. If that
`computed_at` is earlier than the page's, the line finishes with `(earlier refresh)`.

A beach that needs no save is listed as its page stands. A correction that was typed since the last
upload hasn't been judged yet, and is listed as **new**.

A swell has really changed if, since the correction was made, its period differs by over 2 s, its
direction by over 20°, or its height by over 20% and over 0.2 m. The same limit applies to the
height that all the swells add up to at the beach.

### When the forecast catches up
If you type a swell's heights two hours later, and the next calculation agrees, moving them would
count the delay twice. So with or without `--match`:
1. The corrections that are fit to stay live, but away from the hours that they were made for, are
   grouped. A group has one shift from that hour, and its swells had one direction and period when
   they were made.
2. Only those made for an hour that's in the new forecast count. One sum is how far each is from the
   height now computed at that hour. The other is how far each is from the height that it corrected.
3. If at least three count, and the first sum is at most a third of the second, the whole group is
   `OUTDATED` with `the forecast has caught up with it`. They take no hour from another correction.

**This is a guess,** so read the `moved` and `OUTDATED` lines.
- A delay that you typed is still counted twice if fewer than three of its corrections count, as when
  their hours have passed or were flat. So it is if the forecast agrees only roughly, as when you typed
  two hours and it says one, or you changed the swell's size too.
- Corrections that were about a swell's size are flagged if they happen to be near the new heights. So
  is any other in their group, even for another swell with the same direction, period and shift.

## Matching swells by their shape
    tmp/main --match example/swells.json example/beaches.json

Use `--match` if your swell data comes straight from a wave model that numbers its swells afresh each
run or leaves out the hours that have passed, or if corrections should follow swells that come early.
It finds a correction's swell by its heights, whatever it's called.

**Matching is a guess,** so read the `moved` lines.
- It looks only 24 hours each way from where the swell was when a correction was first matched. A swell
  that has shifted further counts as gone, or is matched at the wrong hour if part of it is in reach.
- It can't see a shift in a swell that's steady all through the forecast. So the correction then stays
  at the hour that its shifts count from, however early or late the swell was at that time.
- It can confuse two swells that are alike. If a correction's swell has passed or been dropped, and a
  similar one is in reach, the correction may move to that one.

The first `--match` save to judge a correction gives it an *outline*: the offshore heights that the
last upload had for its swell. Shifts count from the correction's own place in that outline, which is
as many hours after the swell's arrival as when it was made, even if the swell was early. Neither is
ever updated. A swell *runs* at the hours that it has a height for, inside its forecast.
1. Each swell of the region is tried, if its direction and period are within the limits above, at
   each whole shift of the outline from 24 hours earlier to 24 hours later. A try is skipped unless
   the swell and the shifted outline both run at some hour.
2. The hours where either runs are compared, leaving out any that the new forecast or the shifted old
   one doesn't cover. One that isn't running is 0 m.
3. The misfit is the mean of the absolute differences, plus 0.01 m for each hour of shift, unrounded.
   The least wins. Ties go to the smaller shift, then the later one, then a swell that keeps the
   correction live.

The correction belongs at that shift, and is judged there against that swell, as above. If that's
before the hour that it was made for, its line says `made for HOUR, but its swell is earlier`. If
every try is skipped, its swell is gone. A correction to a flat hour, or with no record of its swell,
has no outline, and the option makes no difference to it.

Runs with and without the option can be mixed, and the option alone is no reason to save a beach. A
save without it keeps the outlines, but judges every correction by name. So if names change, give the
option every time, even to fill in a deleted hour, or the corrections are `OUTDATED`.

## Publishing a mended calculation
    tmp/main --force example/swells.json example/beaches.json

Use `--force` when you've mended a beach's exposure or a slip in the swell data, and a run says
`NOT SAVED: the site has a different calculation with the same computed_at`. Each such beach is then
merged and saved as usual, with the swell data's own `computed_at`. Corrections are judged as by any
other save, so if you use `--match`, give that too.
- **It never replaces a newer calculation.** That beach is still `left alone`. To mend it, force the
  newest swell data.
- It's no reason to save a beach that has this very calculation, with no hour missing. So it's safe
  to run again. Bad input, a page that can't be read and a missing region are refused as ever.
- **Leave it out of scheduled runs.** It can't tell which of two calculations with one `computed_at` is
  the mended one, so a forced run with the old files would put the wrong heights back.

## Known limits
`--match`, `--force` and catching up each have limits of their own, which are given above.
- **A typing slip is kept** like any other correction, so 260 for 2.60 stays live.
- **A correction to a flat hour never moves,** since there's no swell behind it to follow.
- **A flag isn't undone by mending its cause.** If a slip in the swell data or a forecast that was too
  short has outdated a correction, a forecaster has to type it again.
- **A flagged correction that's typed again has two lines** until its flag is deleted.
- **A page that the site has lost is made again as plain `saved`.** Nothing in the list says that the
  page is new, or that it had corrections.
- **On a slow link, large pages can all time out together,** even if each would be saved alone.
- **A slow site is sent repeated saves,** and nothing is printed until every beach is done.

## What's proved, and what's tested
*Proved* means that the compiler has checked a rule for every possible input. *Tested* means that it has
been tried on many examples.

### In short
These are proved of every save:
- Your correction isn't silently dropped. It stays live, or it's flagged or listed as ended.
- It's published as the height that you typed, and at one hour only.
- It stays live only while its swell is much the same, and it moves only by the delay in the swell
  data, or by the shift that `--match` finds.
- Every hour of the forecast has one height, which is either a correction or the formula's.
- An older calculation never replaces a newer one, and hazard warnings are kept.

Reading and writing the files and pages is only tested. So is what happens over many runs, or when
several people and runs act at once.

The proofs trust the site to store pages properly, and to refuse a save if the page has changed. And
nothing can check that the swell that the command follows is the one that you meant, so read the `moved`
and `OUTDATED` lines.

The rest of this part gives the details.

### Proved
Of every calculation:
- It's made from the swell data that was read, the beach's own region and its own exposure.
- Each hour has just the swells that the data gives for it, each once. Their arrivals are the data's.
- Each height is the formula's, rounded as above.
- The swell that's recorded as strongest has the largest term, and is the first by name on a tie.

Of finding the corrections on any page:
- Each live height that differs from the last upload's computed one is a correction.
- A published correction keeps its record while its height is live. A new one is made for the swells
  that the last upload had at its hour.
- On a page that nobody has edited since it was saved, the corrections are just those that were
  published. No computed height is taken for one.

Of the merge of any page with any calculation, with or without `--match`:
- Each correction stays live, is flagged, or is recorded as ended on the terms above. One that a
  forecaster has changed or removed is recorded as ended. None is used twice.
- A new flag records the hour where its correction belongs, whatever its reason. It stays unchanged
  until that hour and the one that it names are both over, and is then recorded as ended.
- A new ending is dated by the calculation. An earlier one stays, with its date, unless the
  calculation is over 24 hours newer, and then it goes.
- Each height that's published is either the computed one or a correction's, unchanged.
- Without `--match`, a live correction is at the hour that it was made for, plus however late its
  swell is now. It's never earlier, or over 48 hours later. The delays in between make no difference.
- With `--match`, a live correction with an outline is at the winning shift from the hour that its
  shifts count from. The shifts in between make no difference.
- A correction stays live only while its swell is within the limits above. It then does stay live,
  unless the forecast has caught up with it, or its hour is outside the forecast or goes to a
  correction that stood nearer to it, or as near and earlier.
- Each correction that the forecast has caught up with, by the rule above, is flagged with that
  reason. None is published, and none takes an hour from another.

Of `--match`:
- A correction whose swell is in the last upload gets its outline, and the hour that its shifts count
  from, when it's first matched. That hour is its own place in the swell, however early or late that
  upload had it. While it's live, no save changes either. Only live corrections' outlines are saved.
- That outline has the last upload's heights for the swell. After a forced mend, those are the mended
  heights.
- The swells that are tried are those of the swell data that are within the limits of direction and
  period, with just their heights inside the forecast.
- The winning shift and swells are those of the rules above, with misfits compared exactly. There's
  none only if every try is skipped.
- If two calculations have the same hours, exposure and heights at the beach, and swells with the same
  directions, periods and heights inside the forecast, a correction belongs at the same hour in both,
  and is fit to stay live in both or in neither. Names, order and other hours play no part.
- If two corrections were typed for one swell between two saves, and have moved together so far, any
  save that leaves both live moves them together. That holds without the option too.

Of every save that the command sends:
- It's the merge of that beach's page, as it was last read, with that beach's calculation, even when a
  save is tried again. The merge goes by shape with `--match`, and by name without it. `--force` plays
  no part in it.
- It's sent on condition of the strong ETag that came with that page, or of there still being no page.
- The page has one height for each hour of its calculation, and for no other.
- Its forecast wasn't over at its `computed_at`, and starts no more than 7 days after it.
- Its warnings are those of the page that was read.
- It never replaces a newer calculation. Only with `--force` does it replace a different one with the
  same `computed_at`.
- It replaces the very same calculation only to fill in a missing hour. So a second run, forced or not,
  saves nothing if it reads back what the first sent.

Of the review list:
- A beach counts as published only if the site accepted the save, or its page was read and had this
  calculation or a newer one.
- A save is always tried if the page that's read is older. With `--force`, one is also tried if the
  page has the same `computed_at`, and a different calculation or a missing hour.
- A beach that's `saved` or `already up to date` has a height for each hour of this calculation. One
  that's `left alone` may lack an hour that a forecaster has deleted.
- Under a published beach there's a line for each flag, each live correction and each that ended, and
  no other. They're those of the page that the site last took or gave.
- A published correction that the page's computed height has left behind has a `CHECK` line, and any
  other has `kept` or `moved`. An ending that's dated before the page's calculation is marked so.
- Every beach in the file is refreshed, and has its part of the list printed in full.
- Once the list is printed, the exit code is 0 if every beach in it counts as published, and else 1.
  If the files or the settings are refused, it's 2, and no beach has been refreshed.

### Where the proofs stop
- "Its swell" is the one with the same name, or with `--match`, the best fit. Nothing checks that this
  is the swell, or the hour, that the forecaster meant. So `--match` can move or outdate a correction
  whose real swell is on time and within the limits, as when it has grown by 10%, or a slip at another
  hour has been mended.
- The proofs are about runs that finish. A run that's killed prints no list, and the next run lists
  what's on the page by then.
- The command isn't proved never to crash, and the rules on when and where a correction stays live
  assume that it doesn't. The known causes are 600 million swells in one region, tens of gigabytes of
  swell data, and an edit to the count of forced saves in `last_upload`.
- The proofs end at the request. They trust the site to honour its condition, to store the whole page,
  and to leave `last_upload` as it was sent. A page that has lost it counts as older than any run.
- They rely on Stet's libraries for JSON, HTTP and tasks.

### Only tested
These are tested, and not proved:
- Reading and writing JSON, including how live heights are rounded and `null` is read, and that
  warnings and unknown fields come back as they were; the text of an hour; the address of a beach's
  page; and reading the command line.
- That good input and a sound page are accepted, and that a save that loses a race is tried again.
- That a beach's heading, such as `saved` or `NOT SAVED`, is the right one, and the order of the list.
- Which reason any other new flag or a new `ended` line gives, and that two endings that read alike are
  listed once each.
- That a page that was saved by an earlier release can still be read.
- What happens over several runs. Long histories are compared with a model, with swells that come, go
  and change, hours that pass, gaps in the swell data, and a forecaster who makes, withdraws and
  restores corrections, types delays and deletes flags. Some rename the swells, and mix runs with and
  without `--match` and `--force`. The command is also run with a forecaster and up to three runs acting
  at once, with lost replies, late saves and kills, and on the longest forecast.
- That a correction ends up at the same hour after any mix of runs whose swell is early or late. That
  needs a match to find the swell's real shift, so it's tested on a swell that ends inside the forecast.
- That with `--match` the whole page's heights and list are the same for swells that are renamed, or
  differ outside the forecast.

### Checked as it runs
Each run checks the ranges of the input and of each page, and that `computed_at` isn't in the future.

## Finding your way in the code
NOTES.md has the rules that must always hold. A run goes through these modules in src/:

| Module | What it does |
|-|-|
| `main`, `swells` | They read the command line and the input. |
| `surf` | It computes a beach's heights. |
| `publishing`, `site` | They read a page and save it, and try again if someone else has changed it. |
| `pages`, `live_heights` | They give a page's format. |
| `merging` | It makes the next page from the live one and a calculation, using the next five rows. |
| `edits` | It finds the corrections that forecasters have made or withdrawn. |
| `matching`, `outlines` | They follow a swell by its shape, for `--match`. |
| `corrections`, `tolerances` | They judge one correction by itself. |
| `placing`, `catching_up` | They settle what depends on the other corrections. |
| `notices` | It keeps flags and `ended` lines for as long as they last. |
| `review` | It writes the list. |

A module's tests are beside it. Those that run the whole command are in src/stories/, by topic, and
src/main.tests says how to add one. src/histories.tests has the model, and test/run.py runs the built
command on the example above and at the largest sizes. To check a change, run `stet prove --thorough`
and then `stet test --thorough --scripts`.
