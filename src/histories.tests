// Long histories of one beach, beside a model that's written from README.md and NOTES.md. The model
// is told of each edit, and shares no logic with the program.
import json
import random
import ./corrections { Reason }
import ./hours { Hour }
import ./matching { Method }
import ./merging { refreshed }
import ./pages { Page }
import ./review
import ./samples { calculation, hour, southerly }
import ./surf { Calculation, Exposure, Height }
import ./swells { Metres, Period, Seconds, Swell, SwellHeight }

// ## The sea
// Heights are in tenths of a metre, and hours are counted as in samples.tests.

const forecast_hours = 6

data ModelSwell { arrives: Int, peak: Int, period: Int, direction: Int }

// It lasts for five hours, and is half as high in the first and the last.
fn ModelSwell.height_at(self, at: Int) -> Int? {
  match at - @arrives {
    0 | 4 => @peak / 2
    1..=3 => @peak
    else => none
  }
}

data Sea {
  computed_at: Int = 0,
  swells: Map<Text, ModelSwell> = Map(),
  start: Int = 0,
  is_sheltered: Bool = false,  // The beach gets half of each swell's height, and not all of it.
}

fn Sea.covers(self, at: Int) -> Bool { @start <= at < @start + forecast_hours }

fn ModelSwell.energy_at(self, at: Int) -> Int { (@height_at(at) else 0).pow(2) * @period }

fn Sea.height_at(self, at: Int) -> Int {
  energy = @swells.values().sum(swell => swell.energy_at(at))
  scale = if @is_sheltered { 40 } else { 10 }
  var tenths = 0
  while (2 * tenths + 1).pow(2) * scale <= 4 * energy { tenths += 1 }
  tenths
}

fn Sea.strongest_at(self, at: Int) -> Text? {
  if @height_at(at) == 0 { return none }
  @swells.map((name, swell) => (-swell.energy_at(at), name)).min()?.1
}

fn metres(tenths: Int) -> Height { Height(Metres.units(tenths * 10)) }

fn Sea.calculated(self) -> Calculation {
  named = @swells.map((name, swell) => {
    heights =
      List.filled_by(5, age => SwellHeight(metres(swell.height_at(swell.arrives + age) else 0)))
    period = Period(Seconds.units(swell.period * 100))
    (name[..], Swell { arrives: hour(swell.arrives), direction: swell.direction, period, heights })
  })

  exposure = if @is_sheltered {
    Exposure { se: 0.5, s: 0.5, sw: 0.5 }
  } else {
    samples.south_facing
  }

  calculation(named, @computed_at, start: @start, count: forecast_hours, exposure: exposure)
}

// ## The model

// A correction: what was typed, for which hour, and the sea that was published then.
data Typed { height: Int, made_for: Int, sea: Sea, outline: ModelOutline? = none }

// What was published when a correction was first matched, and its own place in its swell then.
data ModelOutline { sea: Sea, place: Int }

data Note { at: Int, height: Int, reason: Reason }
data Flag { note: Note, belonged_at: Int }

fn Flag.is_over(self, now: Int) -> Bool { @note.at < now and @belonged_at < now }

fn is_close(before: Int, after: Int) -> Bool {
  (after - before).abs() <= 2 or (after - before).abs() * 5 <= before
}

// Where a correction belongs, and the swell that it's judged against there.
data Finding { at: Int, swell: ModelSwell? = none }

fn Typed.find_by_name(self, stood: Int, sea: Sea) -> Finding {
  if not @sea.covers(@made_for) { return Finding { at: stood } }
  name = @sea.strongest_at(@made_for) else return Finding { at: @made_for }
  swell = sea.swells.get(name) else return Finding { at: stood }
  if swell.arrives > @sea.swells[name].arrives + 48 { return Finding { at: stood } }
  Finding { at: @made_for + max(swell.arrives - @sea.swells[name].arrives, 0), swell }
}

// It's in sixtieths of a centimetre, which makes a mean of up to six hours exact.
fn misfit(was: ModelSwell, then: Sea, swell: ModelSwell, sea: Sea, shift: Int) -> Int? {
  var total = 0, count = 0, do_both_run = false
  for at in sea.start..sea.start + forecast_hours {
    (before, after) = (was.height_at(at - shift), swell.height_at(at))
    if not then.covers(at - shift) or (before is none and after is none) { continue }
    if before is not none and after is not none { do_both_run = true }
    total += 10 * ((before else 0) - (after else 0)).abs()
    count += 1
  }

  if do_both_run { 60 * total / count + 60 * shift.abs() } else { none }
}

fn Typed.find_by_shape(self, stood: Int, sea: Sea) -> Finding {
  outline = @outline else return @find_by_name(stood, sea)
  name = @sea.strongest_at(@made_for) else panic("one with an outline has a swell")
  was = @sea.swells[name]

  var tries = List<((Int, Int, Int, Bool, Bool, Bool), Finding)>()
  for _, swell in sea.swells {
    if (swell.period - was.period).abs() > 2 or (swell.direction - was.direction).abs() > 20 {
      continue
    }

    for shift in -24..=24 {
      fit = misfit(outline.sea.swells[name], outline.sea, swell, sea, shift) else continue
      found = Finding { at: outline.place + shift, swell }
      reason = @why_outdated(found, sea)
      (is_gone, has_changed) = (reason == :swell_gone, reason == :height_changed)
      tries.push(((fit, shift.abs(), -shift, reason is not none, is_gone, has_changed), found))
    }
  }

  tries.min_by(((rank, _)) => rank)?.1 else Finding { at: stood }
}

fn Typed.why_outdated(self, found: Finding, sea: Sea) -> Reason? {
  at = found.at
  if not sea.covers(at) { return :outside_forecast }
  if not @sea.covers(@made_for) { return :swell_unknown }
  if @sea.strongest_at(@made_for) is some(name) {
    was = @sea.swells[name]
    swell = found.swell else return :swell_gone
    height = swell.height_at(at) else return :swell_gone
    if not is_close(was.height_at(@made_for) else 0, height) { return :height_changed }
    if (swell.period - was.period).abs() > 2 { return :period_changed }
    if (swell.direction - was.direction).abs() > 20 { return :direction_changed }
  }

  before = Sea { ..@sea, is_sheltered: sea.is_sheltered }.height_at(@made_for)
  if is_close(before, sea.height_at(at)) { none } else { :surf_changed }
}

fn Typed.why_to_check(self, computed: Int) -> Text? {
  was = @sea.height_at(@made_for)
  if is_close(was, computed) or is_close(@height, computed) { return none }
  "made for {hour(@made_for)} against a computed {metres(was)} m, which is now {metres(computed)} m"
}

// Of the corrections that are fit to stay live, returns whether this one's group is caught up with.
fn Typed.is_caught_up(self, to: Int, fit: [(Int, Typed)], sea: Sea) -> Bool {
  if to == @made_for { return false }
  counted = fit.filter(((other_to, other)) => {
    other_to - other.made_for == to - @made_for
      and other.direction_and_period() == @direction_and_period()
      and sea.covers(other.made_for)
  })

  from_computed = counted.sum(((_, each)) => (each.height - sea.height_at(each.made_for)).abs())
  from_corrected =
    counted.sum(((_, each)) => (each.height - each.sea.height_at(each.made_for)).abs())
  counted.size >= 3 and 3 * from_computed <= from_corrected
}

fn Typed.direction_and_period(self) -> (Int, Int)? {
  swell = @sea.swells[try @sea.strongest_at(@made_for)]
  (swell.direction, swell.period)
}

data Model {
  published: Sea = Sea { start: -100 },
  live: Map<Int, Typed> = Map(),  // by the hour where each was published
  edits: Map<Int, Int?> = Map(),  // since then, with none for an hour that was deleted
  flags: List<Flag> = [],
  ended: List<Note> = [],           // since the last refresh
  endings: List<(Int, Note)> = [],  // every ending before that, with its calculation's computed_at
}

// Returns the corrections that stand once the edits are counted.
fn Model.take_edits(edit self) -> Map<Int, Typed> {
  var standing = replace(edit @live, Map())
  for at, edited in replace(edit @edits, Map()) {
    if standing.get(at)?.height is some(height) {
      if edited == height { continue }
      @ended.push(Note { at, height, reason: :changed_by_hand })
      _ = standing.swap_remove(at)
    }

    typed = edited else continue
    if @published.covers(at) and typed == @published.height_at(at) { continue }
    standing[at] = Typed { height: typed, made_for: at, sea: @published }
  }

  standing
}

fn Model.refresh(edit self, sea: Sea, now: Int, method: Method) {
  @ended += @flags
    .filter(flag => flag.is_over(now))
    .map(flag => Note { ..flag.note, reason: :hour_passed })
  @flags.retain(flag => not flag.is_over(now))

  var moves = List<(Int, Finding, Typed)>()
  for stood, standing in @take_edits() {
    var typed = copy standing
    if method == :by_name {
      moves.push((stood, typed.find_by_name(stood, sea), typed))
      continue
    }

    has_swell = typed.sea.covers(typed.made_for) and typed.sea.height_at(typed.made_for) > 0
    if has_swell and typed.outline is none {
      name = typed.sea.strongest_at(typed.made_for) else panic("it has a swell")
      hours_in = typed.made_for - typed.sea.swells[name].arrives
      place = @published.swells[name].arrives + hours_in
      typed.outline = ModelOutline { sea: @published, place }
    }

    moves.push((stood, typed.find_by_shape(stood, sea), typed))
  }

  moves.sort_by(((stood, found, _)) => ((found.at - stood).abs(), stood))
  fit = moves
    .filter(((_, found, typed)) => typed.why_outdated(found, sea) is none)
    .map(((_, found, typed)) => (found.at, typed))
  for (stood, found, typed) in moves {
    to = found.at
    if not sea.covers(to) and to < now and stood < now {
      @ended.push(Note { at: stood, height: typed.height, reason: :hour_passed })
    } else if typed.why_outdated(found, sea) is some(reason) {
      @flags.push(Flag { note: Note { at: stood, height: typed.height, reason }, belonged_at: to })
    } else if typed.is_caught_up(to, fit, sea) {
      note = Note { at: stood, height: typed.height, reason: :caught_up }
      @flags.push(Flag { note, belonged_at: to })
    } else if @live.has(to) {
      note = Note { at: stood, height: typed.height, reason: :hour_taken }
      @flags.push(Flag { note, belonged_at: to })
    } else {
      @live[to] = typed
    }
  }

  @endings += replace(edit @ended, []).map(note => (sea.computed_at, note))
  @published = sea
}

fn Model.heights(self) -> List<(Hour, Height)> {
  List.filled_by(forecast_hours, index => {
    at = @published.start + index
    (hour(at), metres(@live.get(at)?.height else @published.height_at(at)))
  })
}

fn line(at: Int, height: Int, text: Str) -> Text { "  {hour(at)}  {metres(height)} m  {text}" }

fn Note.flag_line(self) -> Text { line(@at, @height, "OUTDATED  {@reason.explanation}") }
fn Note.ended_line(self) -> Text { line(@at, @height, "ended     {@reason.explanation}") }

fn Model.review_list(self) -> List<Text> {
  var edited = copy self
  live = edited.take_edits().map((at, typed) => if @live.get(at)?.height != typed.height {
    line(at, typed.height, "new       typed since the last upload")
  } else if typed.why_to_check(@published.height_at(at)) is some(why) {
    line(at, typed.height, "CHECK     {why}")
  } else if at == typed.made_for {
    line(at, typed.height, "kept      its swell is much the same")
  } else {
    way = if at < typed.made_for { "earlier" } else { "later" }
    line(at, typed.height, "moved     made for {hour(typed.made_for)}, but its swell is {way}")
  })

  recent = @endings.filter_map(((computed_at, note)) => match @published.computed_at - computed_at {
    0 => note.ended_line()
    1..=24 => "{note.ended_line()} (earlier refresh)"
    else => none
  })

  live
    + @flags.map(flag => flag.note.flag_line())
    + recent
    + edited.ended.map(note => note.ended_line())
}

// ## Histories

type Name = a | b | c
type Slot = Int where -1 <= it <= forecast_hours  // from the page's first hour, so some are off it
type Tenths = Int where 0 <= it <= 30
type Shift = Int where -2 <= it <= 2
type Lead = Int where -1 <= it <= 1  // from now to the forecast's first hour
type Gap = Int where 0 <= it <= 25   // the hours for which no swell data comes

type Step =
  | refresh(Lead)
  | save_again
  | force(Lead)
  | skip_calculations(Gap)
  | wait_an_hour
  | correct(Slot, Tenths)
  | type_computed_height(Slot)
  | delete_hour(Slot)
  | delete_flag(u8)
  | restore_flag(u8)
  | forecast_swell(Name, Slot, Tenths)
  | drop_swell(Name)
  | delay(Name, Shift)
  | type_delay(Name, Shift)  // A forecaster types it in before it's in the swell data.
  | delay_two_days(Name, Shift)
  | grow(Name, Shift)
  | lengthen(Name, Shift)
  | turn(Name, Shift)
  | change_exposure
  | choose(Method)
  | rename_swells

// The real page and the model, which take each step together.
data History {
  page: Page = Page {},
  model: Model = Model {},
  sea: Sea = Sea {},
  now: Int = 10,
  method: Method = :by_name,
  listed: List<Text> = [],  // by every refresh so far
}

fn History.new() -> History {
  var history = History {}
  for step in [Step.forecast_swell(:a, 0, 20), :forecast_swell(:b, 3, 15), :refresh(0)] {
    history.take_step(step)
  }

  history
}

fn History.take_step(edit self, step: Step) {
  first = @model.published.start
  match step {
    :refresh(lead) => {
      @sea.computed_at += 1
      @sea.start = @now + lead
      @refresh(@sea)
    }
    :save_again => @refresh(@model.published)
    :force(lead) =>
      @refresh(Sea { ..@sea, computed_at: @model.published.computed_at, start: @now + lead })
    :skip_calculations(gap) => @sea.computed_at += gap
    :wait_an_hour => @now += 1
    :correct(slot, height) => @set_height(first + slot, height)
    :type_computed_height(slot) =>
      @set_height(first + slot, @model.published.height_at(first + slot))
    :delete_hour(slot) => @set_height(first + slot, none)
    :delete_flag(choice) => _ = @remove_flag(choice)
    :restore_flag(choice) => if @remove_flag(choice) is some(flag) {
      @set_height(flag.at, flag.height)
    }
    :forecast_swell(which, slot, peak) => {
      @sea.swells[which.name] = ModelSwell {
        arrives: @now + slot,
        peak,
        period: 10,
        direction: 180,
      }
    }
    :drop_swell(which) => _ = @sea.swells.swap_remove(which.name)
    :delay(which, by) => @change(which, (edit swell) => swell.arrives += by)
    :type_delay(which, by) => {
      @take_step(:delay(which, by))
      for at in first..first + forecast_hours { @set_height(at, @sea.height_at(at)) }
    }
    :delay_two_days(which, by) => @change(which, (edit swell) => swell.arrives += 48 + by)
    :grow(which, by) =>
      @change(which, (edit swell) => swell.peak = (swell.peak + 2 * by).clamp(0, 30))
    :lengthen(which, by) => @change(which, (edit swell) => swell.period = 10 + 2 * by)
    :turn(which, by) => @change(which, (edit swell) => swell.direction = 180 + 20 * by)
    :change_exposure => @sea.is_sheltered = not @sea.is_sheltered
    :choose(method) => @method = method
    :rename_swells => {
      next = Map.of_pairs([("a", "b"), ("b", "c"), ("c", "a")])
      @sea.swells = Map.of_pairs(@sea.swells.map((name, swell) => (next[name], swell)))
    }
  }
}

fn History.change(edit self, which: Name, change: fn(edit ModelSwell)) {
  if edit @sea.swells.get(which.name) is some(swell) { change(edit swell) }
}

fn History.set_height(edit self, at: Int, height: Int?) {
  @model.edits[at] = height
  if height is some(tenths) {
    @page.heights[hour(at)] = metres(tenths)
  } else {
    _ = @page.heights.swap_remove(hour(at))
  }
}

fn History.remove_flag(edit self, choice: Int) -> Note? {
  if @model.flags.is_empty() { return none }
  Flag { note, belonged_at } = @model.flags.remove(choice % @model.flags.size)
  index = @page.outdated.find_where(
    each => each.at == hour(note.at)
      and each.height == metres(note.height)
      and each.reason == note.reason
      and each.belonged_at == hour(belonged_at)
  ) else panic("the page has the model's flags")
  _ = @page.outdated.remove(index)
  note
}

fn History.refresh(edit self, sea: Sea) {
  @check_list()  // This is what a run that saves nothing would print.
  @model.refresh(sea, @now, @method)
  merged = refreshed(@page, sea.calculated(), hour(@now), @method)
  @page = json.try_decode<Page>(json.encode(merged)) else panic("a saved page can be read")
  expect @page.heights.map((at, height) => (at, height)) == @model.heights()
  @check_list()
}

fn History.check_list(edit self) {
  lines = review.section("bondi", :saved(@page)).lines
  expect lines.sorted() == @model.review_list().sorted()
  @listed += lines
}

test "any history of edits, swells and passing hours matches the model" (steps: List<Step>) {
  var history = History()
  for step in steps + [Step.refresh(0)] { history.take_step(step) }
}

// A generated history is mostly short, and few of its corrections last. These are long, and calmer.
fn likely_step(edit rng: random.Rng) -> Step {
  which = Name.all[rng.below(Name.all.size)]
  slot = Slot(rng.below(forecast_hours + 2) - 1)
  height = Tenths(rng.below(31))
  by = Shift(rng.below(5) - 2)
  match rng.below(47) {
    0..=9 => :refresh(Lead(rng.below(3) - 1))
    10..=11 => :wait_an_hour
    12..=21 => :correct(slot, height)
    22 => :type_computed_height(slot)
    23 => :delete_hour(slot)
    24 => :delete_flag(u8(rng.below(256)))
    25 => :restore_flag(u8(rng.below(256)))
    26..=27 => :forecast_swell(which, slot, height)
    28 => :drop_swell(which)
    29..=34 => :delay(which, by)
    35..=36 => :grow(which, by)
    37 => :lengthen(which, by)
    38 => :turn(which, by)
    39 => :save_again
    40..=41 => :skip_calculations(Gap(rng.below(26)))
    42..=44 => :type_delay(which, by)
    45 => :delay_two_days(which, by)
    else => :change_exposure
  }
}

// Which runs a long history has.
type Mix =
  | by_name
  | matched  // Most match swells by their shape, and the swells are often renamed.
  | forced   // The same, and most saves have the page's own computed_at.

fn Mix.next_step(self, edit rng: random.Rng) -> Step {
  if self == :by_name { return likely_step(edit rng) }
  match rng.below(20) {
    0 => :choose(:by_name)
    1..=3 => :choose(:by_shape)
    4 => :rename_swells
    else => match likely_step(edit rng) {
      :refresh(lead) if self == :forced and rng.below(5) > 0 => :force(lead)
      step => step
    }
  }
}

fn long_history(mix: Mix, seed: Int, step_count: Int) -> History {
  var history = History(), rng = random.new(seed)
  for _ in 0..step_count { history.take_step(mix.next_step(edit rng)) }
  history
}

test "any long history matches the model" (seed: Int) { _ = long_history(:by_name, seed, 200) }

test "a long history gives every kind of line" {
  listed = long_history(:by_name, 1, 5000).listed + long_history(:by_name, 2, 5000).listed
  for kind in ["kept", "moved", "CHECK", "new", "(earlier refresh)"]
      + Reason.all.map(reason => reason.explanation) {
    expect listed.any(each => each.contains(kind))
  }
}

test "any long history with --match matches the model" (seed: Int) {
  _ = long_history(:matched, seed, 200)
}

test "a history in which tied swells give different reasons matches the model" {
  // The first hour of a lone swell, which is 1 m at hour 11, is corrected.
  var history = History()
  for step in [Step.drop_swell(:b), :forecast_swell(:a, 1, 20), :refresh(0), :correct(1, 13)] {
    history.take_step(step)
  }

  // Two swells take its place. Four hours later, one is 1 m too, and the other is 1.5 m.
  before = history.sea
  (similar, higher) = each((Name.a, Name.b), (Name.b, Name.a))
  for step in [Step.forecast_swell(similar, 2, 10), :forecast_swell(higher, 5, 30)] {
    history.take_step(step)
  }

  // They tie there, at 0.54 m.
  for _, swell in history.sea.swells {
    expect misfit(before.swells["a"], before, swell, history.sea, shift: 4) == 54 * 60
  }

  // The higher one would give :height_changed.
  for step in [Step.choose(:by_shape), :refresh(0)] { history.take_step(step) }
  note = Note { at: 11, height: 13, reason: :surf_changed }
  expect history.model.flags == [Flag { note, belonged_at: 15 }]
}

test "a long history with --match moves corrections both ways" {
  listed = long_history(:matched, 1, 5000).listed
  for kind in ["is earlier", "is later", "CHECK", "caught up", Reason.hour_taken.explanation] {
    expect listed.any(each => each.contains(kind))
  }
}

test "any long history with forced saves matches the model" (seed: Int) {
  _ = long_history(:forced, seed, 200)
}

fn History.matched(self, swells: [(Text, Swell)], start: Int) -> Page {
  named = swells.map(((name, swell)) => (name[..], swell))
  refreshed(@page, calculation(named, @sea.computed_at + 1, start), hour(@now), :by_shape)
}

test "with --match, a page is the same whatever its swells are called, or do outside the forecast" (
  seed: Int,
) {
  history = long_history(:matched, seed, 60)
  var rng = random.new(seed), named = List<(Text, Swell)>(), others = List<(Text, Swell)>()
  start = history.model.published.start + rng.below(3)
  for name, swell in history.model.published.swells {
    arrives = swell.arrives + rng.below(5) - 2
    heights =
      List.filled_by(5, age => SwellHeight(metres(swell.height_at(swell.arrives + age) else 0)))
    named.push((name, southerly(arrives, heights)))

    var other = southerly(arrives, heights)
    for age, _ in heights {
      if not (start <= arrives + age < start + forecast_hours) { other.heights[age] = 9 }
    }

    if arrives <= start {
      other = southerly(arrives - 1, [SwellHeight(7)] + other.heights)
    }

    others.insert(0, ("{9 - others.size}", other))
  }

  (one, another) = (history.matched(named, start), history.matched(others, start))
  expect one.heights == another.heights
  expect review.section("bondi", :saved(one)) == review.section("bondi", :saved(another))
}
