import ./corrections { Reason }
import ./edits { live_corrections }
import ./matching { Method }
import ./merging { refreshed }
import ./pages { Page }
import ./samples { calculation, hour, southerly }
import ./surf { Exposure }
import ./swells { Metres, Swell, SwellHeight }

// Saves a forecast of 24 hours from hour 0.
fn saved(page: Page, named: [(Str, Swell)], method: Method = :by_name) -> Page {
  refreshed(page, calculation(named, start: 0, count: 24), hour(0), method)
}

type Tenths = Int where 5 <= it <= 30
type Shape = List<Tenths> where 3 <= it.size <= 8
type Shift = Int where -3 <= it <= 3

test "a swell that's typed at another hour stays as typed when the forecast agrees" (
  shape: Shape,
  shift: Shift,
  method: Method,
) {
  heights = shape.map(tenths => SwellHeight(Metres.units(tenths * 10)))
  shifted = [("a", southerly(8 + shift, heights))]
  typed = saved(Page {}, shifted).heights
  page = Page { ..saved(Page {}, [("a", southerly(8, heights))]), heights: typed }

  // README.md gives this limit.
  if live_corrections(page).count(each => each.made_for?.main_swell() is not none) < 3 { return }

  expect saved(page, shifted, method).heights == typed
}

fn reasons(page: Page) -> List<Reason> { page.outdated.map(flag => flag.reason) }

// Each swell lasts an hour, and has its own name.
fn brief_swells(at: [Int], last: Swell) -> List<(Str, Swell)> {
  [
    ("a", southerly(at[0], [1])),
    ("b", southerly(at[1], [1])),
    ("c", Swell { ..last, arrives: hour(at[2]) }),
  ]
}

// Three swells are each typed away, and then come at these hours.
fn after_three_are_late(at: [Int], last: Swell = southerly(0, [1])) -> Page {
  var page = saved(Page {}, brief_swells([2, 3, 4], last))
  for stood in 2..5 { page.heights[hour(stood)] = 0 }
  saved(page, brief_swells(at, last))
}

test "a group has one shift, direction and period, whatever its swells are called" {
  expect reasons(after_three_are_late([7, 8, 9])) == [:caught_up, :caught_up, :caught_up]

  last = southerly(0, [1])
  apart = each(
    after_three_are_late([7, 8, 10]),
    after_three_are_late([7, 8, 9], Swell { ..last, direction: 181 }),
    after_three_are_late([7, 8, 9], Swell { ..last, period: 10.01 }),
  )
  expect apart.outdated.is_empty() and live_corrections(apart).size == 3
}

fn from_north(late_by: Int) -> Calculation {
  named: List<(Str, Swell)> = [
    ("a", Swell { ..southerly(10 + late_by, [1, 1]), direction: 0 }),
    ("b", Swell { ..southerly(12 + late_by, [1]), direction: 360 }),
  ]
  calculation(named, exposure: Exposure { n: 1 })
}

test "swells from 0° and from 360° have the same direction" {
  var page = refreshed(Page {}, from_north(0), hour(0), :by_name)
  for stood in 10..13 { page.heights[hour(stood)] = 0 }
  page = refreshed(page, from_north(3), hour(0), :by_name)
  expect reasons(page) == [:caught_up, :caught_up, :caught_up]
}

test "one that isn't fit to stay live doesn't count, and keeps its own reason" {
  var page = saved(Page {}, [("a", southerly(2, [1, 1, 1]))])
  for stood in 2..5 { page.heights[hour(stood)] = 0 }
  page = saved(page, [("a", southerly(7, [1, 1, 2]))])
  expect reasons(page) == [:height_changed] and live_corrections(page).size == 2
}

test "those that are caught up with take no hour from another correction" {
  // Until a and b meet, c and d make up the same surf beside them.
  other = southerly(0, [1.1])
  fillers: List<(Str, Swell)> = [("c", southerly(0, [1])), ("d", southerly(5, [1]))]
  var page = saved(Page {}, [("a", southerly(5, [1, 1, 1])), ("b", other)] + fillers)
  page.heights[hour(0)] = 2.5
  for stood in 5..8 { page.heights[hour(stood)] = 0 }

  page = saved(page, [("a", southerly(8, [1, 1, 1])), ("b", Swell { ..other, arrives: hour(8) })])
  expect page.heights.get(hour(8)) == 2.5
  expect reasons(page) == [:caught_up, :caught_up, :caught_up]
}

test "the largest heights that a page can hold are added up without a panic" {
  var page = saved(Page {}, [("a", southerly(2, [1, 1, 1]))])
  for stood in 2..5 { page.heights[hour(stood)] = 90_000_000_000_000_000 }
  expect live_corrections(saved(page, [("a", southerly(7, [1, 1, 1]))])).size == 3
}
