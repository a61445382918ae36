// surf-refresh [--match] [--force] SWELLS BEACHES
//
// Publishes a new forecast for each beach on the site at SITE_URL, and prints a review list.
import cli
import io
import json { Json }
import system
import tasks
import web
import ./hours { Hour }
import ./matching { Method }
import ./publishing { Outcome }
import ./review { Section }
import ./site { Site }
import ./surf { Exposure }
import ./swells { SwellData }

// The rules on `Site.save` cover every write, since there's no other way to reach the site.
claim never uses network except [site.Site.fetch, site.Site.save]
claim never uses network except [web.Client.request]

// Nor is there a way to save that goes round the rules on `publish` and `refresh_beach`.
claim never uses site.Site.save except [publishing.publish]
claim never uses publishing.publish except [refresh_beach]

// Publishes new surf forecasts, and keeps forecasters' corrections. SITE_URL is the site's address,
// and SITE_TOKEN is its token.
data Options {
  swells: cli.File,   // the swell data, in JSON
  beaches: cli.File,  // each beach's region and exposure, in JSON
  is_matching: Bool,  // find each correction's swell by its heights, whatever it's called
  is_forced: Bool,    // replace a different calculation with the same computed_at, but no newer one
}

Options is cli.Cli {
  swells as "SWELLS", beaches as "BEACHES", is_matching as "--match", is_forced as "--force"
}

// A beach's name is the last part of its page's address.
type BeachName = Text
  where it != "" and it != "." and it != "..", "a beach's name can't be empty, . or .."

data Beach is Json { region: Text, exposure: Exposure }
type Beaches = Map<BeachName, Beach>

type BadInput { message: Text }

const max_beaches_at_once = 8
const max_clock_skew = 5m

// An unknown field is refused, or a misspelled compass point would shelter the beach from it.
fn read_json<T: Json + Owned>(file: cli.File, title: Str) -> T {
  bytes = io.read(file.path()) catch e { fail BadInput { message: "{e}" } }
  json.decode_strict<T>(bytes) catch e {
    fail BadInput { message: "{title}: {e.public_message()}" }
  }
}

fn refresh_beach(
  live_site: Site,
  model: SwellData,
  name: Str,
  beach: Beach,
  now: Hour,
  method: Method,
  is_forced: Bool,
) -> Section {
  proved require swells.is_timely(model.computed_at, model.start, model.hours)

  // It's calculated from its own region's swells and its own exposure, if that region is there.
  claim (publishing.publish called) == model.regions.has(beach.region)
  claim before publishing.publish(_, published, calculation, at, merged_by, may_mend) {
    published == name
      and at == now
      and merged_by == method
      and may_mend == is_forced
      and last surf.calculate(source, region, exposure) returned calculated
      and identical(calculated, calculation)
      and identical(source, model)
      and model.regions.get(beach.region) is some(own)
      and identical(region, own)
      and exposure == beach.exposure
  }

  // Its part of the review list is about what became of it.
  claim last review.section(title, _) returned section
    and title == name
    and identical(section, result)
  claim before review.section(_, outcome) {
    if model.regions.has(beach.region) {
      last publishing.publish returned published and identical(published, outcome)
    } else {
      outcome is :not_saved(_)
    }
  }

  outcome: Outcome = if model.regions.get(beach.region) is some(region) {
    calculation = surf.calculate(model, region, beach.exposure)
    publishing.publish(live_site, name, calculation, now, method, is_forced)
  } else {
    :not_saved("the swell data has no region \"{beach.region}\"")
  }

  review.section(name, outcome)
}

fn refresh_beaches(
  live_site: Site,
  model: SwellData,
  beaches: Beaches,
  now: Hour,
  method: Method,
  is_forced: Bool,
) -> List<Section> {
  proved require swells.is_timely(model.computed_at, model.start, model.hours)

  // No beach is passed over.
  claim every name, _ in beaches { refresh_beach(name: name) called }

  tasks.map(beaches.entry_list(), max_tasks: max_beaches_at_once, entry => {
    refresh_beach(live_site, model, entry.key, entry.value, now, method, is_forced)
  })
}

// Returns whether every beach now has this calculation or a newer one.
fn refresh(options: Options) -> Bool {
  // Each beach is refreshed from the files that were read, and by the clock.
  claim before refresh_beach(_, model, name, beach, hour, _, _) {
    any read_json<SwellData> returned supplied { identical(supplied, model) }
      and any read_json<Beaches> returned beaches { is_listed(beaches, name, beach) }
      and any Clock.now returned moment { is_during(moment, hour) }
  }

  // Swells are matched by their shape exactly when the command line asks for that.
  claim before refresh_beach(method: chosen) { (chosen == :by_shape) == options.is_matching }

  // The same goes for forcing a save.
  claim before refresh_beach(is_forced: chosen) { chosen == options.is_forced }

  // The whole file of beaches is taken up.
  claim if succeeds { refresh_beaches called }
  claim before refresh_beaches(_, _, given, _, _, _) {
    any read_json<Beaches> returned beaches { identical(beaches, given) }
  }

  // The list has as many sections as there are beaches, and none that was made is left out.
  claim before review.print(sections) {
    any read_json<Beaches> returned beaches { sections.size == beaches.size }
      and every refresh_beach returned section { sections.has(section) }
  }

  // The list is always printed, and the answer agrees with it.
  claim if succeeds {
    any review.print(sections) returned _ {
      result == sections.all(section => section.is_published)
    }
  }

  // Bad input is refused before anything is sent.
  claim if fails { refresh_beach never called }

  model = read_json<SwellData>(options.swells, "the swell data")
  beaches = read_json<Beaches>(options.beaches, "the beaches")
  live_site = site.from_env() catch e { fail BadInput { message: "{e}" } }

  // Once published, a calculation from the future would keep every real one off the site.
  now = Clock.now()
  if model.computed_at > now + max_clock_skew {
    fail BadInput { message: "the swell data: computed_at is in the future" }
  }

  if model.start_problem() is some(problem) {
    fail BadInput { message: "the swell data: {problem}" }
  }

  hour = hours.containing(now) else panic("the clock is between 1970 and 9999")
  method: Method = if options.is_matching { :by_shape } else { :by_name }
  sections = refresh_beaches(live_site, model, beaches, hour, method, options.is_forced)
  review.print(sections)
  sections.all(section => section.is_published)
}

fn main() -> u8 {
  claim every refresh returned is_complete {
    result == if is_complete { 0 } else { 1 }
  }

  claim if refresh failed _ { result == 2 }

  options = cli.read<Options>("surf-refresh") catch e { return cli.report(e) }
  is_complete = refresh(options) catch e {
    return io.report(2, "surf-refresh: {system.unquoted_line(e.message)}")
  }

  if is_complete { 0 } else { 1 }
}

// ## Proofs

spec fn is_listed(beaches: Beaches, name: Str, beach: Beach) -> Bool {
  any listed, described in beaches { listed == name and described == beach }
}

spec fn is_during(moment: Moment, hour: Hour) -> Bool {
  hour.number * 3600 <= moment.seconds() < (hour.number + 1) * 3600
}
