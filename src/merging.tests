import json
import ./corrections { Reason }
import ./hours { HourNumber, last_hour }
import ./pages { Ending, Flag, decode }
import ./samples { bondi, calculation, hour, moment, southerly }
import ./swells { Metres, Swell, SwellHeight }

// Merges a calculation into the page, saves that as JSON, and reads it back.
fn Page.saved(self, next: Calculation, method: Method = :by_name, now: Hour = hour(0)) -> Page {
  json.decode<Page>(json.encode(refreshed(self, next, now, method)))
}

// Refreshes the page with one swell, which peaks an hour after it arrives.
fn Page.with_swell(self, arrives: Int, peak: SwellHeight = 2, now: Int = 0) -> Page {
  @saved(calculation([("a", southerly(arrives, [1, peak, 1]))]), now: hour(now))
}

// The swell peaks at 2 m at hour 12, where a forecaster has typed this height.
fn corrected_page(height: Height = 2.5) -> Page {
  var page = Page {}.with_swell(11)
  page.heights[hour(12)] = height
  page
}

fn about_peak(reason: Reason, belonged_at: Int = 12) -> Flag {
  Flag { at: hour(12), height: 2.5, reason, belonged_at: hour(belonged_at) }
}

fn ended_peak(reason: Reason) -> Ending {
  Ending { at: hour(12), height: 2.5, reason, ended_by: moment(0) }
}

fn Page.ended(self) -> [Ending] { (@last_upload else panic("it was refreshed")).ended }

test "a kept correction doesn't grow" {
  page = corrected_page().with_swell(11, 2.1).with_swell(11, 2.2)
  expect page.heights.values() == [0, 1, 2.5, 1, 0, 0]
}

test "a correction outlasts a computed height that matches it" {
  page = corrected_page(2.2).with_swell(11, 2.2).with_swell(11, 2)
  expect page.heights.values() == [0, 1, 2.2, 1, 0, 0]
}

test "small changes add up to a real one" {
  page = corrected_page().with_swell(11, 2.3).with_swell(11, 2.6)
  expect page.heights.values() == [0, 1, 2.6, 1, 0, 0]
  expect page.outdated == [about_peak(:height_changed)]
}

test "a correction moves once for each delay, and leaves nothing behind" {
  page = corrected_page().with_swell(12).with_swell(12)
  expect page.heights.values() == [0, 0, 1, 2.5, 1, 0]
  expect page.with_swell(13).heights.values() == [0, 0, 0, 1, 2.5, 1]
}

test "a run of corrections moves together, and comes back together" {
  var page = corrected_page()
  page.heights[hour(11)] = 1.3
  page.heights[hour(13)] = 1.4
  page = page.with_swell(12)
  expect page.heights.values() == [0, 0, 1.3, 2.5, 1.4, 0]
  expect page.with_swell(11).heights.values() == [0, 1.3, 2.5, 1.4, 0, 0]
}

test "a flagged correction doesn't come back with its swell" {
  page = corrected_page().with_swell(15).with_swell(11)
  expect page.heights.values() == [0, 1, 2, 1, 0, 0]
  expect page.outdated == [about_peak(:outside_forecast, belonged_at: 16)]
}

test "a correction that would move onto another is flagged" {
  // Swell c vanishes as a meets b, so each correction still has the surf that it was made for.
  other = southerly(14, [1])
  apart = calculation([("a", southerly(12, [1])), ("b", other), ("c", southerly(12, [1, 1, 1]))])
  var page = Page {}.saved(apart)
  page.heights[hour(12)] = 2.5
  page.heights[hour(14)] = 4
  page = page.saved(calculation([("a", southerly(14, [1])), ("b", other)]))
  expect page.heights.values() == [0, 0, 0, 0, 4, 0]
  expect page.outdated == [about_peak(:hour_taken, belonged_at: 14)]
}

// Swells a and b each last an hour. Until they meet, c makes up the same surf beside each.
fn brief_swells(a: Int, b: Int) -> Calculation {
  filler = southerly(10, if a == b { [] } else { List.filled(6, 1) })
  calculation([("a", southerly(a, [1])), ("b", southerly(b, [1])), ("c", filler)])
}

test "of two that need one hour, the one that moves less gets it, or else the earlier one" {
  (a_stood, b_stood, meeting) = (each(10..16), each(11..16), each(11..16))
  if a_stood == b_stood { return }

  var page = Page {}.saved(brief_swells(10, 11))
  page.heights[hour(10)] = 3
  page.heights[hour(11)] = 4
  page = page.saved(brief_swells(a_stood, b_stood))
  page = page.saved(brief_swells(meeting, meeting))

  a = Flag { at: hour(a_stood), height: 3, reason: :hour_taken, belonged_at: hour(meeting) }
  b = Flag { at: hour(b_stood), height: 4, reason: :hour_taken, belonged_at: hour(meeting) }
  a_wins = ((meeting - a_stood).abs(), a_stood) < ((meeting - b_stood).abs(), b_stood)
  expect page.heights.get(hour(meeting)) == if a_wins { a.height } else { b.height }
  expect page.heights.count((_, height) => height >= 3) == 1
  expect page.outdated == [if a_wins { b } else { a }]
}

test "a renamed swell counts as gone, and one whose first hours are cut off looks late" {
  var page = Page {}.saved(calculation([("a", southerly(10, [2, 2, 2, 2]))]))
  page.heights[hour(12)] = 2.5

  renamed = page.saved(calculation([("b", southerly(10, [2, 2, 2, 2]))]))
  expect renamed.outdated == [about_peak(:swell_gone)]

  cut = page.saved(calculation([("a", southerly(11, [2, 2, 2]))]))
  expect cut.heights.values() == [0, 2, 2, 2.5, 0, 0]
}

type HoursInto = Int where 0 <= it < 100
type ShortDelay = Int where 0 <= it <= 48
type LongDelay = Int where 49 <= it <= 150

// Refreshes the page with a week in which one swell is steady for 100 hours.
fn Page.with_long_swell(self, name: Str, late_by: Int, start: Int = 0) -> Page {
  swell = southerly(late_by, List.filled(100, 2))
  @saved(calculation([(name, swell)], start: start, count: 168), now: hour(start))
}

// The swell is long enough that it may still run at the hour where the correction stands.
test "a swell that's over 48 hours late counts as renamed, in one step or in two" (
  made_for: HoursInto,
  first: ShortDelay,
  second: LongDelay,
  start: HoursInto,
) {
  var page = Page {}.with_long_swell("a", 0)
  page.heights[hour(made_for)] = 2.5
  page = page.with_long_swell("a", first)
  expect page.heights.get(hour(made_for + first)) == 2.5

  (reused, renamed) =
    (page.with_long_swell("a", second, start), page.with_long_swell("b", second, start))
  expect reused.heights == renamed.heights
  expect reused.outdated == renamed.outdated and reused.ended() == renamed.ended()
}

test "a flag stays until its hour is over" {
  page = corrected_page().with_swell(11, 3).with_swell(11, 3, now: 12)
  expect page.outdated == [about_peak(:height_changed)]

  later = page.with_swell(11, 3, now: 13)
  expect later.outdated.is_empty()
  expect later.ended() == [Ending { ..ended_peak(:hour_passed), belonged_at: hour(12) }]
}

test "a flag that belonged at an earlier hour stays until the one where it stood is over" {
  page = corrected_page().with_swell(13).with_swell(11, 3)
  flag = Flag { ..about_peak(:height_changed), at: hour(14) }
  expect page.with_swell(11, 3, now: 14).outdated == [flag]
  expect page.with_swell(11, 3, now: 15).outdated.is_empty()
}

test "a flag that belonged after the year 9999 can be saved, and never passes" {
  expect HourNumber.of(last_hour.number + 1) is none
  start = last_hour.number - hour(0).number - 5
  var page = Page {}.saved(calculation([("a", southerly(start, [1, 2, 1]))], start: start))
  page.heights[hour(start + 1)] = 2.5

  late = calculation([("a", southerly(start + 5, [1, 2, 1]))], start: start)
  page = page.saved(late)
  expect page.saved(late, now: last_hour).outdated == [
    Flag { at: hour(start + 1), height: 2.5, reason: :outside_forecast, belonged_at: last_hour },
  ]
}

test "a forecaster withdraws a correction by typing the computed height, or deleting the hour" {
  var page = corrected_page().with_swell(11)
  if each(true, false) {
    page.heights[hour(12)] = 2
  } else {
    _ = page.heights.swap_remove(hour(12))
  }

  page = page.with_swell(11, 2.1)
  expect page.heights.values() == [0, 1, 2.1, 1, 0, 0]
  expect page.ended() == [ended_peak(:changed_by_hand)]
}

test "two endings that read alike are both kept" {
  var page = Page {}.with_swell(11)
  for typed in [Height(2.5), 2, 2.5, 2] {
    page.heights[hour(12)] = typed
    page = page.with_swell(11)
  }

  expect page.ended() == [ended_peak(:changed_by_hand), ended_peak(:changed_by_hand)]
}

test "a correction that's changed is judged by the swell at the time of the change" {
  var page = corrected_page().with_swell(11, 2.3)
  page.heights[hour(12)] = 3
  expect page.with_swell(11, 2.6).heights.values() == [0, 1, 3, 1, 0, 0]
}

test "a height that was never uploaded is flagged" {
  page = Page { heights: Map.of_pairs([(hour(12), Height(2.5))]) }.with_swell(11)
  expect page.heights.values() == [0, 1, 2, 1, 0, 0]
  expect page.outdated == [about_peak(:swell_unknown)]
}

test "warnings and the site's own fields are written back as they came" {
  member =
    each(`"warnings":["Rip ⚠",{"by":"Jo","level":1.50}]`, `"warnings":null`, `"cam":{"id":7}`)
  expect json.encode(json.decode<Page>("\{{member}\}").with_swell(11)).contains(member)
}

test "a flag keeps the fields that the site added to it" {
  flag = `{"at":"2027-03-01T12:00:00Z","height":2.50,"reason":"swell_gone","seen_by":"Jo"}`
  expect json.encode(json.decode<Page>("\{\"outdated\":[{flag}]\}").with_swell(11)).contains(flag)
}

// Someone may copy an ending into `outdated`, to bring its line back.
test "a flag that has an ending's date keeps it, and gets just one when it ends" {
  flag = `{"at":"2027-03-01T12:00:00Z","height":2.50,"reason":"swell_gone","ended_by":"2027-01-01T00:00:00.000Z"}`
  page = json.decode<Page>("\{\"outdated\":[{flag}]\}").with_swell(11)
  expect json.encode(page).contains(flag)
  expect page.with_swell(11, now: 13).ended() == [ended_peak(:hour_passed)]
}

test "tidying a page's heights changes nothing else on it" {
  var page = corrected_page().with_swell(12)
  page.heights[hour(20)] = 7.77
  page.warnings = json.RawJson.read_json("[\n\t1.005, null]")
  text = json.encode(page.with_swell(12)).replace(`"outdated"`, `"cam":{"zoom":1.005},"outdated"`)
  odd = text.replace(`Z":2.50`, `Z":2.5000000000000004`)
  expect odd != text and json.encode(decode(odd)) == json.encode(decode(text))
}

// This was saved when a swell of 3.7 m from 155° at 15 s came to 4.2 m at Bondi.
const saved_page: [u8] = embed "golden/page-with-earlier-heights.json"

test "heights that were saved by an earlier formula aren't taken for corrections" {
  var page = json.decode<Page>(saved_page)
  page.heights[hour(11)] = 4.6
  swell = Swell { ..southerly(10, [3.7, 3.7]), direction: 155, period: 15 }
  page = page.saved(calculation([("a", swell)], count: 2, exposure: bondi))
  expect page.heights.values() == [4.3, 4.6]
  expect live_corrections(page).map(correction => correction.at) == [hour(11)]
  expect page.outdated.is_empty() and page.ended().is_empty()
}

// ## Matching

// Saves a calculation that's an hour newer than the page's.
fn Page.with_next(self, named: [(Str, Swell)], method: Method = :by_shape) -> Page {
  saved_at = @last_upload?.computed_at else moment(0)
  @saved(calculation(named, computed_at: (saved_at - moment(0)).seconds() / 3600 + 1), method)
}

fn Page.outlines(self) -> List<List<SwellHeight>> {
  (@last_upload else panic("it was refreshed")).outlines.map((_, outline) => outline.heights)
}

test "corrections to one swell share an outline, which goes when the last of them does" {
  var page = corrected_page()
  page.heights[hour(13)] = 1.4
  page = page.with_next([("b", southerly(10, [1, 2.1, 1]))])
  expect page.heights.values() == [1, 2.5, 1.4, 0, 0, 0]
  expect page.outlines() == [[1, 2, 1]]

  page = page.with_next([("c", southerly(14, [1, 2.2, 1]))])
  expect page.heights.values() == [0, 0, 0, 0, 1, 2.5]
  expect page.outlines() == [[1, 2, 1]]
  expect page.with_next([]).outlines().is_empty()
}

test "a later correction gets its own outline, even if its swell has the same name" {
  var page = corrected_page().with_next([("a", southerly(12, [1, 2.1, 1]))])
  page.heights[hour(14)] = 1.4
  page = page.with_next([("a", southerly(10, [1, 2.2, 1]))])
  expect page.heights.values() == [1, 2.5, 1.4, 0, 0, 0]
  expect page.outlines() == [[1, 2, 1], [1, 2.1, 1]]
}

// Has the computed_at of `corrected_page`, and its swell at this hour.
fn mend(arrives: Int) -> Calculation { calculation([("a", southerly(arrives, [1, 2, 1]))]) }

test "a correction to a mended calculation isn't moved by the shift that mended it" {
  var page = corrected_page().saved(mend(12), :by_shape)
  page.heights[hour(14)] = 1.4
  page = if each(true, false) {
    page.saved(mend(12), :by_shape)
  } else {
    page.with_next([("b", southerly(12, [1, 2, 1]))])
  }

  expect page.heights.values() == [0, 0, 1, 2.5, 1.4, 0]
  expect page.outdated.is_empty()
}

test "each calculation with one computed_at has its own outlines, however it was saved" {
  var page = corrected_page().saved(mend(12), :by_shape).saved(mend(13), each(Method.all))
  page.heights[hour(15)] = 1.4
  page = page.saved(mend(11), :by_shape)
  page.heights[hour(11)] = 1.3
  expect page.saved(mend(13), :by_shape).heights.values() == [0, 0, 0, 1.3, 2.5, 1.4]
}

test "only a mended calculation has a revision, which filling in an hour doesn't change" {
  late = [("a", southerly(12, [1, 2, 1]))]
  expect not json.encode(corrected_page().saved(mend(11), :by_shape).with_next(late))
    .contains("revision")

  page = corrected_page().saved(mend(12), :by_shape)
  expect page.last_upload?.revision == 1 and page.saved(mend(12), :by_shape) == page
  expect page.with_next(late).last_upload?.revision == 0
}

test "a save by name gives no outline, and keeps one that's there" {
  late = [("a", southerly(12, [1, 2.1, 1]))]
  text = json.encode(corrected_page().with_next(late, :by_name))
  expect not text.contains("outlines") and not text.contains("anchor")
  expect corrected_page().with_next(late).with_next(late, :by_name).outlines() == [[1, 2, 1]]
}

test "a correction to a flat hour, or with no record, gets no outline" {
  var page = Page {}.with_swell(11)
  page.heights[hour(10)] = 0.3
  page.heights[hour(20)] = 0.4
  page = page.with_next([("b", southerly(12, [1, 2, 1]))])
  expect page.heights.values() == [0.3, 0, 1, 2, 1, 0]
  expect page.outdated.map(flag => flag.reason) == [:outside_forecast]
  expect not json.encode(page).contains("outlines") and not json.encode(page).contains("anchor")
}

test "swells are tried by the direction that a correction was made for, and not its outline's" {
  turned = Swell { ..southerly(11, [1, 2, 1]), direction: 200 }
  var page = corrected_page().with_next([("a", turned)], :by_name)
  page.heights[hour(13)] = 1.4
  page = page.with_next([("b", Swell { ..turned, direction: 201 })])
  expect page.heights.values() == [0, 1, 2, 1.4, 0, 0]
  expect page.outdated == [about_peak(:swell_gone)]
}

test "a correction whose outline has been lost from the page is flagged" {
  named = [("a", southerly(11, [1, 2, 1]))]
  text = json.encode(corrected_page().with_next(named)).replace("outlines", "lost")
  expect json.decode<Page>(text).with_next(named).outdated == [about_peak(:swell_gone)]
}

test "a correction that belongs before 1970 is flagged, or ended once its hour is over" {
  first = -hour(0).number
  var page =
    Page {}.saved(calculation([("a", southerly(first, [2, 1, 3]))], start: first), now: hour(first))
  page.heights[hour(first)] = 2.5
  early = calculation([("b", southerly(first, [1, 3]))], computed_at: 1, start: first)
  expect page.saved(early, :by_shape, hour(first)).outdated
    == [Flag { at: hour(first), height: 2.5, reason: :outside_forecast, belonged_at: hour(first) }]
  expect page.saved(early, :by_shape).ended().map(each => each.reason) == [:hour_passed]
}

test "a correction that an earlier release matched keeps the hour that it counts from" {
  early = [("a", southerly(10, [1, 2, 2]))]
  var page = corrected_page().with_next(early, :by_name).with_next(early)
  expect page.heights.values() == [1, 2.5, 2, 0, 0, 0]

  // That release anchored it where it stood.
  edit upload = page.last_upload else panic("it was refreshed")
  edit anchor = upload.corrections[0].anchor else panic("it was matched")
  anchor.at = hour(12)
  expect page.with_next([("b", southerly(11, [1, 2, 2]))]).heights.values() == [0, 1, 2, 2.5, 0, 0]
}

test "a correction whose record puts it before 1970 in its swell is flagged" {
  named = [("a", southerly(11, [1, 2, 1]))]
  var page = corrected_page().with_next(named, :by_name)
  edit upload = page.last_upload else panic("it was refreshed")
  edit made_for = upload.corrections[0].made_for else panic("it has a record")
  made_for.swells[0].arrives = last_hour
  expect page.with_next(named).outdated == [about_peak(:swell_gone)]
}

type Lateness = Int where -6 <= it <= 6
data Run { late_by: Lateness, method: Method }

// The swell is steady, so that a save by name keeps a correction even when it's early. The forecast
// may start too late to show its first hours, but always shows its last.
fn Run.calculated(self, computed_at: Int, start: Int) -> Calculation {
  swell = southerly(10 + @late_by, List.filled(16, 2))
  calculation([("a", swell)], computed_at, start, count: 36 - start)
}

test "where a correction stands depends on the last run alone, however runs are mixed" (
  between: List<Run>,
  last: Run,
  is_forced: Bool,
  starts_late: Bool,
) {
  on_time = Run { late_by: 0, method: :by_name }
  var page = Page {}.saved(on_time.calculated(computed_at: 0, start: 0))
  page.heights[hour(18)] = 2.6
  for index, run in between + [last] {
    next = run.calculated(if is_forced { 0 } else { index + 1 }, if starts_late { 12 } else { 0 })
    page = page.saved(next, run.method)
  }

  shift = if last.method == :by_shape { last.late_by } else { max(last.late_by, 0) }
  expect live_corrections(page).map(each => (each.at, each.height)) == [(hour(18 + shift), 2.6)]
}

// ## Long histories

type Delay = Int where -2 <= it <= 2  // since the calculation before
type Age = Int where 0 <= it <= 2
type PeakCentimetres = Int where 100 <= it <= 200

type Step = correct(Age) | refresh(Delay, PeakCentimetres)

// A correction as the model sees it: what was typed, where, and the swell at the time.
data Typed { height: Height, made_for: Int, arrives: Int, swell_cm: Int }

// The swell is steady for the last three hours of each forecast.
test "any run of edits and delays matches a simple model" (steps: List<Step>) {
  var page = Page {}, arrives = 10 + 2 * steps.size, swell_cm = 0
  var typed = Map<Int, Typed>()  // by the hour where each stands
  var flagged = List<(HourNumber, Height)>()
  for index, step in [Step.refresh(0, 150)] + steps {
    match step {
      :correct(age) => {
        height = Height(Metres.units(500 + index))
        page.heights[hour(arrives + age)] = height
        typed[arrives + age] = Typed { height, made_for: arrives + age, arrives, swell_cm }
      }
      :refresh(delay, centimetres) => {
        arrives += delay
        swell_cm = centimetres / 10 * 10
        swell = southerly(arrives, [SwellHeight(Metres.units(swell_cm)); 3])
        next = calculation([("a", swell)], start: arrives - 2, count: 5)
        page = page.saved(next)

        var moves = typed.map((stood, correction) => {
          late_by = arrives - correction.arrives
          to = if late_by > 48 { stood } else { correction.made_for + max(late_by, 0) }
          (stood, to, correction)
        })

        moves.sort_by(((stood, to, _)) => ((to - stood).abs(), stood))

        typed = Map()
        for (stood, to, correction) in moves {
          is_changed = (swell_cm - correction.swell_cm).abs() * 5 > correction.swell_cm
          is_renamed = arrives - correction.arrives > 48
          if is_changed or is_renamed or to > arrives + 2 or typed.has(to) {
            flagged.push((hour(stood).number, correction.height))
          } else {
            typed[to] = correction
          }
        }
      }
    }

    var expected: List<Height> = [0, 0]
    for age in 0..3 {
      expected.push(typed.get(arrives + age)?.height else Metres.units(swell_cm))
    }

    expect page.heights.values() == expected
    expect page.outdated.map(flag => (flag.at.number, flag.height)).sorted() == flagged.sorted()
  }
}
