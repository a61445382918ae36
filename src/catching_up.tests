import ./corrections { Method }
import ./pages { Page }
import ./samples { calculation, hour, southerly }
import ./swells { Metres, Swell, SwellHeight }

// Saves a forecast of 24 hours from hour 0.
fn saved(page: Page, named: [(Str, Swell)], method: Method = :by_name) -> Page {
  page.refreshed(calculation(named, start: 0, count: 24), hour(0), method)
}

type Tenths = Int where 5 <= it <= 30
type Shape = List<Tenths> where 3 <= it.size <= 8
type Shift = Int where -3 <= it <= 3

test "a swell that's typed at another hour stays as typed when the forecast agrees" (
  shape: Shape,
  shift: Shift,
  method: Method,
) {
  heights = shape.map(tenths => SwellHeight(Metres.units(tenths * 10)))
  shifted = [("a", southerly(8 + shift, heights))]
  typed = saved(Page {}, shifted).heights
  page = Page { ..saved(Page {}, [("a", southerly(8, heights))]), heights: typed }

  // README.md gives this limit.
  if page.corrections().count(each => each.made_for?.main_swell() is not none) < 3 { return }

  expect saved(page, shifted, method).heights == typed
}
