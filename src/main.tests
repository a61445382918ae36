// The tests that run the whole command are stories, in src/stories/. Each file there has one topic:
// input, saving, races, review_list, delays, matching or forcing. A new one goes under its topic,
// and is built from steps.tests, lines.tests and fake_site.tests. Their hours are counted from
// midnight UTC on 2027-03-01.
import server/scenarios

with scenarios

// Runs a story on a simulated machine that has the real command, and these environment variables.
pub fn with_command(settings: [Str], story: fn()) {
  scenarios.run(main, autostart: false, settings: settings, story)
}
