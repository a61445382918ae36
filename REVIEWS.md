# Reviews

## 2027-01-08, at ab485bf
One bug was found. I ran the built command against a stand-in site, and tried:
- 300 random histories of 12 runs, mixing `--match` and `--force`, against a separate model of
  README.md's steps. Every height and every correction's label agreed.
- Four runs at once, lost replies, an edit during a save, redirects, refusals, a weak ETag, a stalled
  site, pages that are cut short, and 200 beaches on a site that fails each first request.
- Odd warnings, heights, names and times, repeated keys, and files that are cut, doubled, piped or linked.
- A year with every hour corrected, and 60 long swells or 3,000 short ones. No run took over about 3 s.

Unless a case says otherwise, hours are UTC on a day that's still to come, the forecast is 14 hours
from 12:00, and each calculation is newer than the last. The beach's exposure is 1 to `s`. One swell,
`low`, comes from 180° at 10 s and arrives at 14:00, with 0.5, 1, 1.5, 2, 1.5, 1 and 0.5.

### Bug: a swell that was early and is back on time leaves its correction late
**Input.** The heights of `low` are 1, 1.5, 1.8, 2, 1.8, 1.5 and 1 throughout.
1. Save it without `--match`, and type 2.6 at 17:00, which is its peak.
2. It arrives at 13:00. Save that without `--match`. The correction is rightly `kept` at 17:00.
3. It arrives at 14:00 again. Save that with `--match`.

**The right answer** is `kept` at 17:00, since the swell is exactly as it was when the correction was
typed. NOTES.md's rule 7 says that where a correction stands doesn't depend on the delays in between,
and README.md says that the two kinds of run can be mixed. It is `kept` at 17:00 if step 2 is left
out, has `--match`, or has the swell arriving at 15:00.

**What it did.** It published 2.0 at 17:00 and 2.6 at 18:00, exited with 0, and listed:

    2027-01-09T18:00:00Z  2.60 m  moved     made for 2027-01-09T17:00:00Z, but its swell is later

The same happens if step 3 is a mend of step 2 with `--force --match`. With a steady swell that was six
hours early, the correction went six hours late, and the next `--match` save left it there. The program
does follow README.md's "shifts count from the hour where the correction then stood". So that sentence
and rule 7 disagree here, and the owner may have to say which gives way.

### For the owner to decide
Each of these was seen. Each follows the written rules, but could hurt a user. The first two aren't
among README.md's limits of `--match`.
1. **`--force --match` can take down a correction whose own hour wasn't mended.** The data has 10 for
   the 1 at 15:00, and 2.6 is typed at 17:00. Once the slip is mended, the correction is `OUTDATED` with
   `its swell is no longer forecast for that hour`, though the swell is 2 m there as before. With
   `--force` alone it's `kept`. README.md tells those who use `--match` to give both.
2. **`--match` can take a slightly larger swell for an earlier one.** The swell arrives at 12:00 and
   builds by 0.05 m an hour from 3.00 to 3.65, and 4.0 is typed at 14:00. Every height then grows by 10%,
   which is within the limits. The correction is `OUTDATED` with `it now falls outside the forecast`.
   Without the option it's `kept`.
3. **`--match` can put a correction that's over onto another swell.** 0.8 was typed for the peak of a
   swell that has now passed. A like swell, 20 hours later, was in both forecasts. The 0.8 went live at
   that one's 2 m peak, listed as `moved`. Without the option it's `ended`.
4. **Mending a slip doesn't bring back the corrections that it outdated.** After a run with a direction
   of 18 for 180, the forced mend leaves them `OUTDATED`, to be typed again. So too after a `start` in
   the wrong year, which is `saved` with exit code 0 although none of its hours is still to come.
5. **`--force` can leave or restore wrong heights, with exit code 0.** A forced run with the old files
   undoes a mend. A page with a later `computed_at`, real or faked, is `left alone`, which is the open
   question in NOTES.md.
6. **Without `--match`, a wave model's habits misplace corrections.** A renamed swell's are `OUTDATED`,
   even by a rerun that only fills in a deleted hour. When a steady swell's first two hours were cut
   off, its correction went live two hours late.
7. **One bad height stops a whole beach.** After `null` or 2.6000000000000001 is entered, every run is
   `NOT SAVED` until it's mended by hand. But 260, typed for 2.60, stays live as `kept`.
8. **A deleted hour can stay missing with exit code 0,** if the run is older than the page.
9. **A correction to a flat hour doesn't follow a swell.** 1.5 typed at 13:00, just ahead of the swell,
   is still `kept` there with `its swell is much the same` when the swell is four hours late.
10. **The command depends on `last_upload`.** If the site drops it, an older calculation is `saved`, and
    every height is flagged. If its `revision` is edited to 2⁶³ − 1, a forced run panics with no list.

## 2027-01-08, at 06b65bc
One minor bug was found. The code is the same as at ab485bf, so the bug and the cases above still
stand. I ran the built command against a stand-in site, on what that review didn't try:
- 400 histories with a known answer, under `--match`: rolling five-day forecasts, some partly past,
  whose swells shift, are renumbered and lose their first hours. Each correction had just one line, and
  none was live twice. Every live one was at its true hour, or within 2 hours of it if heights varied by 5%.
- Pages that five earlier builds had saved, pages with sorted keys or times at +10:30, and edited flags.
- Odd options, tokens and site addresses, signals during a save, and an output that's full or closed.
- Failing beaches among good ones, `Retry-After`, chunked replies, and a site that's slow but sound.
- Many beaches at once. 500 with 16-day forecasts took under 4 s. 24 with a year of 60 swells and every
  hour corrected took about a minute and up to 3 GB with `--match`, and all were saved.

The cases have the same defaults as those above.

### Bug (minor): lowering an exposure outdates a correction
**Input.**
1. Save it, and type 2.6 at 17:00.
2. Every height of `low` grows by 20%. Save that. The correction is rightly `kept`.
3. Mend the exposure from 1 to 0.62, and run the same swell data with `--force`.

**The right answer** is that it stays live, as `CHECK`. NOTES.md says that "a new exposure only outdates
a correction by letting in more of a swell that has come, gone or changed", and this one lets in less.

**What it did.** It published 1.5 at 17:00, exited with 0, and listed:

    2027-01-09T17:00:00Z  2.60 m  OUTDATED  the swells now add up to a different height

It also happens well clear of any rounding. Give the beach an exposure of 1 to `e` too, and add a steady
swell from 90° at 10 s, which grows from 0.5 m to 1 m in step 2 while `low` stays as it was. The
correction is `kept`, and is then `OUTDATED` once `s` is mended to 0.5. Both follow README.md's limit on
the height at the beach, so it may be that sentence of NOTES.md that has to give way.

### For the owner to decide
Each of these was seen. Each follows the written rules, but could hurt a user.
1. **A delay that a forecaster has already typed in is counted twice.** They see that `low` will be two
   hours late, and type 0, 0, 0.5, 1, 1.5, 2, 1.5, 1 and 0.5 from 14:00. The next calculation has it
   arriving at 16:00, and so computes those very heights. But the corrections are `moved` two hours more,
   with or without `--match`. The site then has 0 at 17:00 where both said 1.0, and the peak at 21:00
   where both said 19:00. Is that a correction "applied on top of itself"?
2. **A swell's name that's used again takes its corrections along, however far.** In week-long forecasts,
   0.8 is typed at 17:00. The next starts at 00:00, after that swell, and has a like one, also `low`, five
   days later. Without `--match`, the 0.8 goes live at that one's 2 m peak, listed as `moved`.
3. **On a slow link, beaches that would each be saved alone all fail together.** With replies limited
   to 200 kB/s in all, a beach with 16 days of 8 swells (a 330 kB page) is saved in 2 s. Eight such
   beaches are all `NOT SAVED` after 41 s, as each request runs out of its 10 s. So are all of 24.
4. **A slow site is sent more work, and the list waits for all of it.** The site handles one save at a
   time, even if its caller has given up. At 1 s a save, 40 beaches took 40 s. At 1.5 s they took 216 s
   and 144 saves. At 2 s, I stopped the run after 400 s and 265 saves, with nothing printed. If saves
   get no answer at all, eight beaches take 203 s.
5. **A delay past the end of the forecast takes a correction down for good.** 2.6 is typed at 17:00, and
   `low` is then nine hours late. It's `OUTDATED` with `it now falls outside the forecast`, and still says
   so when the next forecast, from 18:00, covers its hour. One run with `hours` set to 4 does the same.
6. **A page that the site has lost is made again as plain `saved`.** After a 404 for a beach that had a
   correction, the list has no line for it, and nothing says that the page is new.
