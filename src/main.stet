// surf-refresh SWELLS BEACHES
//
// Publishes a new forecast for each beach on the site at SITE_URL, and prints a review list.
import cli
import io
import json { Json }
import system
import tasks
import ./hours
import ./publishing { Outcome }
import ./review
import ./site
import ./surf { Exposure }
import ./swells { SwellData }

// The rules on `Site.save` cover every write, since there's no other way to reach the site.
claim never uses network except [site.Site.fetch, site.Site.save]

// Nor is there a way to save that goes round the rules on `publish`.
claim never uses site.Site.save except [publishing.publish]

// Publishes new surf forecasts, and keeps forecasters' corrections. SITE_URL is the site's address,
// and SITE_TOKEN is its token.
data Options {
  swells: cli.File,   // the swell data, in JSON
  beaches: cli.File,  // each beach's region and exposure, in JSON
}

Options is cli.Cli { swells as "SWELLS", beaches as "BEACHES" }

// A beach's name is the last part of its page's address.
type BeachName = Text
  where it != "" and it != "." and it != "..", "a beach's name can't be empty, . or .."

data Beach is Json { region: Text, exposure: Exposure }

type BadInput { message: Text }

const max_beaches_at_once = 8
const max_clock_skew = 5m

// An unknown field is refused, or a misspelled compass point would shelter the beach from it.
fn read_json<T: Json + Owned>(file: cli.File, title: Str) -> T {
  bytes = io.read(file.path()) catch e { fail BadInput { message: "{e}" } }
  json.decode_strict<T>(bytes) catch e {
    fail BadInput { message: "{title}: {e.public_message()}" }
  }
}

// Returns whether every beach now has this calculation or a newer one.
fn refresh(options: Options) -> Bool {
  model = read_json<SwellData>(options.swells, "the swell data")
  beaches = read_json<Map<BeachName, Beach>>(options.beaches, "the beaches")
  live_site = site.from_env() catch e { fail BadInput { message: "{e}" } }

  // Once published, a calculation from the future would keep every real one off the site.
  now = Clock.now()
  if model.computed_at > now + max_clock_skew {
    fail BadInput { message: "the swell data: computed_at is in the future" }
  }

  hour = hours.containing(now) else panic("the clock is between 1970 and 9999")
  sections = tasks.map(beaches.entry_list(), max_tasks: max_beaches_at_once, entry => {
    beach = entry.value
    outcome: Outcome = if model.regions.get(beach.region) is some(region) {
      publishing.publish(live_site, entry.key, surf.calculate(model, region, beach.exposure), hour)
    } else {
      :not_saved("the swell data has no region \"{beach.region}\"")
    }

    review.section(entry.key, outcome)
  })

  review.print(sections)
  sections.all(section => section.is_published)
}

fn main() -> u8 {
  options = cli.read<Options>("surf-refresh") catch e { return cli.report(e) }
  is_complete = refresh(options) catch e {
    return io.report(2, "surf-refresh: {system.unquoted_line(e.message)}")
  }

  if is_complete { 0 } else { 1 }
}
