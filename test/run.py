#!/usr/bin/env python3
# Runs the built command, $PROGRAM, over a real socket against the example's site.
import json
import os
import pathlib
import subprocess
import sys
import threading
import time

example = pathlib.Path(__file__).resolve().parent.parent / "example"
sys.dont_write_bytecode = True
sys.path.insert(0, str(example))
import demo_site

server = demo_site.Server(int(os.environ["PORT"]))
threading.Thread(target=server.serve_forever, daemon=True).start()
settings = {"SITE_URL": f"http://127.0.0.1:{server.server_port}", "SITE_TOKEN": "placeholder-token"}
longest = 366 * 24  # hours in a forecast


def refresh(swells, beaches, *options):
    pathlib.Path("swells.json").write_text(json.dumps(swells))
    pathlib.Path("beaches.json").write_text(json.dumps(beaches))
    command = [os.environ["PROGRAM"], *options, "swells.json", "beaches.json"]
    ran = subprocess.run(command, env={**os.environ, **settings}, capture_output=True, text=True)
    assert (ran.returncode, ran.stderr) == (0, ""), ran
    return ran.stdout.splitlines()


def page(beach):
    return json.loads(demo_site.pages[f"/beaches/{beach}"][1])


def edit(beach, heights, **fields):
    edited = {**page(beach), **fields}
    edited["heights"].update(heights)
    version, _ = demo_site.pages[f"/beaches/{beach}"]
    demo_site.pages[f"/beaches/{beach}"] = (version + 1, json.dumps(edited).encode())


# Runs the commands of README.md's example, which have to end with the list that it shows.
def test_readme():
    section = (example.parent / "README.md").read_text().split("## Running it")[1].split("\n#")[0]
    shown = [line[4:] for line in section.splitlines() if line.startswith("    ")]
    commands = [line for line in shown if line.startswith(("tmp/main ", "python3 example/correct.py "))]
    assert len(commands) == 3, commands

    for command in commands:
        words = [os.environ["PROGRAM"] if word == "tmp/main" else word for word in command.split()]
        printed = subprocess.check_output(words, cwd=example.parent, env={**os.environ, **settings}, text=True)

    assert printed.splitlines() == shown[shown.index(commands[-1]) + 1:], printed
    demo_site.pages.clear()


def test_example():
    swells = json.loads((example / "swells.json").read_text())
    beaches = json.loads((example / "beaches.json").read_text())
    assert refresh(swells, beaches) == ["bondi: saved", "manly: saved"]

    # The swells reach Bondi at 2.03 m and 0.31 m, and sqrt(2.03² × 1.25 + 0.31² × 0.8) is 2.29.
    assert page("bondi")["heights"]["2027-01-08T06:00:00Z"] == 2.3

    typed = {"2027-01-08T01:00:00Z": 0.6, "2027-01-08T04:00:00Z": 1.8, "2027-01-08T06:00:00Z": 2.6}
    edit("bondi", typed, warnings=["Strong rip at the south end ⚠"])
    swells["computed_at"] = "2027-01-08T00:30:00Z"
    low = swells["regions"]["sydney"]["tasman-low"]
    low["arrives"] = "2027-01-08T05:00:00Z"
    low["heights"][3] = 3
    review = refresh(swells, beaches)
    assert review == [
        "bondi: saved",
        "  2027-01-08T01:00:00Z  0.60 m  kept      its swell is much the same",
        "  2027-01-08T06:00:00Z  2.60 m  OUTDATED  its swell's height has changed",
        "  2027-01-08T06:00:00Z  1.80 m  moved     made for 2027-01-08T04:00:00Z, but its swell is later",
        "manly: saved",
    ], review
    assert page("bondi")["warnings"] == ["Strong rip at the south end ⚠"]


# No name can reach another beach's page, or pass for another line of the list.
def test_odd_names():
    swells = json.loads((example / "swells.json").read_text())
    addresses = {"a": "a", "a?b": "a%3Fb", "a#b": "a%23b", "a%23b": "a%2523b", "a/b": "a%2Fb", "a\nb": "a%0Ab"}
    review = refresh(swells, {name: {"region": "sydney", "exposure": {}} for name in addresses})
    assert review == [name.replace("\n", "\ufffd") + ": saved" for name in addresses], review
    for address in addresses.values():
        assert demo_site.pages[f"/beaches/{address}"][0] == 1


def steady_swells(hours, count, computed_at, arrives):
    swell = {"arrives": arrives, "direction": 180, "period": 60, "heights": [50] * hours}
    region = {f"swell-{number}": swell for number in range(count)}
    return {"computed_at": computed_at, "start": "2027-01-01T00:00:00Z", "hours": hours, "regions": {"r": region}}


# Every hour is corrected, and then every swell comes an hour late, and then is back on time.
# Then the exposure is mended, and last of all every correction is withdrawn.
def test_size(beach_count, hours, swell_count):
    beaches = {f"{hours}-{number}": {"region": "r", "exposure": {"s": 10}} for number in range(beach_count)}
    refresh(steady_swells(hours, swell_count, "2026-12-31T00:00:00Z", "2027-01-01T00:00:00Z"), beaches)
    for beach in beaches:
        edit(beach, dict.fromkeys(page(beach)["heights"], 1.25))

    review = refresh(steady_swells(hours, swell_count, "2026-12-31T06:00:00Z", "2027-01-01T01:00:00Z"), beaches)
    assert sum("moved" in line for line in review) == beach_count * (hours - 1)
    assert sum("OUTDATED" in line for line in review) == beach_count
    for beach in beaches:
        assert list(page(beach)["heights"].values())[1:] == [1.25] * (hours - 1)

    review = refresh(steady_swells(hours, swell_count, "2026-12-31T12:00:00Z", "2027-01-01T00:00:00Z"), beaches)
    assert sum("kept" in line for line in review) == beach_count * (hours - 1)
    for beach in beaches:
        *corrected, last = page(beach)["heights"].values()
        assert corrected == [1.25] * (hours - 1) and last != 1.25

    beaches = dict.fromkeys(beaches, {"region": "r", "exposure": {"s": 1}})
    review = refresh(steady_swells(hours, swell_count, "2026-12-31T13:00:00Z", "2027-01-01T00:00:00Z"), beaches)
    assert sum("CHECK" in line for line in review) == beach_count * (hours - 1)

    for beach in beaches:
        edit(beach, {surf["at"]: surf["height"] for surf in page(beach)["last_upload"]["hours"]})
    for computed_at, ending in ("2026-12-31T14:00:00Z", "removed it"), ("2027-01-01T14:00:00Z", "removed it (earlier refresh)"):
        review = refresh(steady_swells(hours, swell_count, computed_at, "2027-01-01T00:00:00Z"), beaches)
        assert sum(line.endswith(ending) for line in review) == beach_count * (hours - 1)


# A year with 20 swells that run throughout, and every hour corrected. Then the swells are renamed.
def test_match_size(title, height_of):
    hours = longest
    heights = [[height_of(number, hour) for hour in range(hours)] for number in range(20)]

    def swells(computed_at, prefix):
        swell = {"arrives": "2027-01-01T00:00:00Z", "direction": 180, "period": 10}
        region = {f"{prefix}-{number}": {**swell, "heights": each} for number, each in enumerate(heights)}
        return {"computed_at": computed_at, "start": swell["arrives"], "hours": hours, "regions": {"r": region}}

    sizes = []
    for prefix, options in ("old", []), ("new", ["--match"]):
        beach = f"{title}-{prefix}"
        beaches = {beach: {"region": "r", "exposure": {"s": 1}}}
        refresh(swells("2026-12-31T00:00:00Z", "old"), beaches)
        edit(beach, {at: round(height + 0.1, 1) for at, height in page(beach)["heights"].items()})

        started = time.monotonic()
        review = refresh(swells("2026-12-31T06:00:00Z", prefix), beaches, *options)
        assert time.monotonic() - started < 10
        assert sum("kept" in line for line in review) == hours == len(review) - 1
        sizes.append(len(demo_site.pages[f"/beaches/{beach}"][1]))

    assert sizes[1] < 2 * sizes[0], sizes


# The longest forecast, with 20 swells. They rise and fall, since steady ones have no shape to match.
def rising_swells(computed_at, arrives):
    model = steady_swells(longest, 20, computed_at, arrives)
    for swell in model["regions"]["r"].values():
        swell["heights"] = [1 + hour % 50 for hour in range(longest)]
    return model


# The longest forecast with 20 swells and every hour corrected, whose swell data is mended twice.
def test_force_size(*options):
    computed_at = "2026-12-31T00:00:00Z"
    beach = "forced" + "".join(options)
    beaches = {beach: {"region": "r", "exposure": {"s": 10}}}

    refresh(rising_swells(computed_at, "2027-01-01T01:00:00Z"), beaches)
    edit(beach, dict.fromkeys(list(page(beach)["heights"])[1:-1], 1.25))

    for arrives, label in ("2027-01-01T02:00:00Z", "moved"), ("2027-01-01T01:00:00Z", "kept"):
        mended = rising_swells(computed_at, arrives)
        heading, *lines = refresh(mended, beaches, "--force", *options)
        assert heading == f"{beach}: saved"
        assert sum(label in line for line in lines) == longest - 2 == len(lines)

    saved = demo_site.pages[f"/beaches/{beach}"]
    assert refresh(mended, beaches, "--force", *options) == [f"{beach}: already up to date", *lines]
    assert demo_site.pages[f"/beaches/{beach}"] == saved


# The longest forecast with 20 swells, all typed an hour later by a program that leaves stray digits
# and clears the first hour. Then the forecast agrees.
def test_typed_delay_size(*options):
    beach = "typed" + "".join(options)
    beaches = {beach: {"region": "r", "exposure": {"s": 10}}}

    refresh(rising_swells("2026-12-31T00:00:00Z", "2027-01-01T00:00:00Z"), beaches)
    times, heights = zip(*page(beach)["heights"].items())
    edit(beach, dict(zip(times, [None] + [height + 1e-11 for height in heights])))

    review = refresh(rising_swells("2026-12-31T06:00:00Z", "2027-01-01T01:00:00Z"), beaches, *options)
    assert sum(line.endswith("caught up with it") for line in review) == longest - 2
    assert list(page(beach)["heights"].values()) == [0, *heights[:-1]]


test_readme()
test_example()
test_odd_names()
test_size(beach_count=200, hours=240, swell_count=3)
test_size(beach_count=1, hours=longest, swell_count=20)  # The longest forecast, in a page of over 16 MB.
test_match_size("alike", lambda number, hour: 2)
test_match_size("in-turn", lambda number, hour: 3 if hour % 20 == number else 1)  # Each swell gets an outline.
test_force_size()
test_force_size("--match")
test_typed_delay_size()
test_typed_delay_size("--match")
