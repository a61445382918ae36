// The command line, the settings and the two input files.
import json
import server/scenarios { CommandResult, Peers, peer_address, run_command, write_file }
import ../main { with_command }
import ../samples { moment, southerly }
import ../swells { SwellData }
import ./fake_site { FakeSite }
import ./lines { kept, moved }
import ./steps {
  edit_file, expose, heights_from, low, noon, run, wait_until, with_site, write_beaches,
  write_swells,
}

with scenarios
with Peers = FakeSite()

// ## The command line and the settings

test "a mistake in the command line is named, and nothing is sent" {
  with_site(() => {
    write_swells(low(14))
    (arguments, named) = each(
      ("swells", "BEACHES"),
      ("--nope swells beaches", "--nope"),
      ("absent.json beaches", "absent.json"),
    )
    ran = run_command(arguments)
    expect ran.exit_code == 2 and ran.stdout == "" and ran.stderr.contains(named)
    expect Peers.respond never called
  })
}

test "with no token, nothing is sent" {
  with_command(["SITE_URL={peer_address("site")}"], () => {
    wait_until(12, 10m)
    expose(1)
    write_swells(low(14))
    ran = run()
    expect ran.exit_code == 2 and ran.stdout == "" and ran.stderr.contains("SITE_TOKEN")
    expect Peers.respond never called
  })
}

test "--help names both options" {
  with_site(() => {
    ran = run_command("--help")
    expect ran.exit_code == 0 and ran.stdout.contains("--match") and ran.stdout.contains("--force")
    expect Peers.respond never called
  })
}

// ## Beaches and regions

test "with no beaches, nothing is sent or printed" {
  with_site(() => {
    write_file("beaches", `{}`)
    write_swells(low(14))
    expect run() == CommandResult {}
    expect Peers.respond never called
  })
}

// Sydney has a swell named "low" too, so only its region tells them apart.
fn write_three_regions(otway_arrives: Int) {
  write_swells(low(14))
  var model =
    json.try_decode<SwellData>(scenarios.read_file("swells") else "") else panic("it was written")
  model.regions.get_or_insert("otway", Map())["low"] = southerly(otway_arrives, [3, 4])
  model.regions["gulf"] = Map()
  write_file("swells", json.encode(model))
}

test "each beach goes by its own region's swells, and its own exposure" {
  with_site(() => {
    write_beaches([
      ("bells", "otway", 1),
      ("bondi", "sydney", 1),
      ("karumba", "gulf", 1),
      ("manly", "sydney", 0.4),
    ])
    write_three_regions(otway_arrives: 17)
    expect run().exit_code == 0
    expect Peers.heights("bells") == heights_from(17, [3, 4])
    expect Peers.heights("bondi") == heights_from(14, [0.5, 1, 1.5, 2, 1.5, 1, 0.5])
    expect Peers.heights("karumba") == heights_from(12, [])
    expect Peers.heights("manly") == heights_from(14, [0.2, 0.4, 0.6, 0.8, 0.6, 0.4, 0.2])

    // A delay in one region moves only that region's corrections.
    Peers.correct(17, 3.5, beach: "bells")
    Peers.correct(17, 2.6, beach: "bondi")
    write_three_regions(otway_arrives: 19)
    expect run().stdout.lines() == [
      "bells: saved",
      moved(19, "later", 17, 3.5),
      "bondi: saved",
      kept(17),
      "karumba: saved",
      "manly: saved",
    ]
    expect Peers.heights("bells") == heights_from(19, [3.5, 4])
    expect Peers.heights("bondi") == heights_from(14, [0.5, 1, 1.5, 2.6, 1.5, 1, 0.5])
  })
}

test "a name with . or .. as one of its parts doesn't reach another beach's page" {
  with_site(() => {
    name = each("manly/../bondi", "./bondi")
    write_beaches([(name, "sydney", 1)])
    write_swells(low(14))
    ran = run()
    expect ran.exit_code == 1 and ran.stdout.starts_with("{name}: NOT SAVED: ")
    expect Peers.stored.is_empty()
  })
}

// ## Bad input

test "bad input saves nothing, and its field is named" {
  with_site(() => {
    (file, good, bad, field) = each(
      ("swells", "2.00", "999", "heights[3]"),
      ("swells", "2.00", "-1", "heights[3]"),
      ("swells", "2.00", "50.01", "heights[3]"),
      ("swells", "2.00", "2.001", "heights[3]"),
      ("swells", "10.00", "0", "period"),
      ("swells", "10.00", "60.01", "period"),
      ("swells", ":180", ":361", "direction"),
      ("swells", ":180", `:180,"spread":5`, "spread"),
      ("swells", `"hours":14`, `"hours":8785`, "hours"),
      ("swells", `"hours":14`, `"hours":0`, "hours"),
      ("swells", "T14:00", "T14:30", "arrives"),
      ("beaches", `"s"`, `"south"`, "south"),
      ("beaches", "1.00", "10.01", "exposure.s"),
      ("beaches", "bondi", "..", "a beach's name"),
      ("beaches", "bondi", ".", "a beach's name"),
      ("beaches", "bondi", "", "a beach's name"),
    )
    write_swells(low(14), noon)
    edit_file(file, good, bad)
    ran = run()
    expect ran.exit_code == 2 and ran.stderr.contains(field) and Peers.stored.is_empty()
  })
}

test "a calculation from the future is refused" {
  with_site(() => {
    write_swells(low(14), moment(13))
    expect run() == CommandResult {
      exit_code: 2,
      stderr: "surf-refresh: the swell data: computed_at is in the future\n",
    }
  })
}

test "a calculation may be up to five minutes ahead of the clock" {
  with_site(() => {
    (ahead, exit_code) = each((5m, 0), (5m + 1s, 2))
    write_swells(low(14), Clock.now() + ahead)
    expect run().exit_code == exit_code
  })
}

const year = 365 * 24

test "a forecast that's over by its computed_at, or starts over 7 days after it, is bad input" {
  with_site(() => {
    (start, computed_at) =
      each((12 - year, noon), (12 + year, noon), (-2, noon), (12 + 7 * 24, noon - 1s))
    write_swells(low(start + 2), computed_at, start)
    ran = run(each("", "--force"))
    expect ran.exit_code == 2 and ran.stdout == "" and ran.stderr.contains("start")
    expect Peers.respond never called
  })
}

test "a forecast may end just after its computed_at, or start just 7 days after it" {
  with_site(() => {
    (start, computed_at) = each((12 + 7 * 24, noon), (-2, noon - 1s))
    write_swells(low(start + 2), computed_at, start)
    expect run() == CommandResult { stdout: "bondi: saved\n" }
  })
}
