// The live site's API, which has one page for each beach.
import error
import json
import web
import ./pages { Page }
import ./swells

pub type Site { api: web.Client }

// A page as it was read. Only `fetch` makes one, so its tag is always that of this very page.
pub type Snapshot {
  beach: Text,
  pub readonly page: Page,
  etag: Text?,  // none if the beach has no page yet
}

pub fn from_env() -> Site {
  api = web.from_env(url: "SITE_URL", bearer: "SITE_TOKEN")

  // Every save is conditional, so it's safe to send again after any server error.
  Site { api: web.Client { ..api, retry: web.Retry { statuses: [429, 500, 502, 503, 504] } } }
}

// A beach that the site doesn't have is given an empty page.
pub fn Site.fetch(self, beach: Str) -> Snapshot {
  claim before web.Client.request(_, path, call) {
    path == address_of(beach) and call.method == "GET"
  }

  claim if succeeds { result.beach == beach }

  // The page and its tag come from one reply. Only a 404 gives no tag, and its page is empty.
  claim if succeeds {
    if result.etag is some(etag) {
      etag.starts_with("\"")
        and last web.Client.request returned response
        and response.header("etag") == etag
        and last web.Response.full_body(whole) returned body
        and identical(whole, response)
        and last pages.decode(source) returned page
        and source == body
        and identical(page, result.page)
    } else {
      any web.Client.request failed failure { failure.code == "404" }
        and identical(result.page, Page {})
    }
  }

  call = web.Request { headers: [("cache-control", "no-cache")], max_body: json.max_size }
  response = @api.request(address_of(beach), call) catch error.Error { code: "404", .. } {
    return Snapshot { beach, page: Page {}, etag: none }
  }

  // A weak tag or a * would let a save through after an edit.
  etag = response.header("etag") else ""
  if not etag.starts_with("\"") {
    fail error.other("the site sent no strong ETag, so the page can't be saved safely")
  }

  Snapshot { beach, page: pages.decode(response.full_body()), etag }
}

// Replaces the page, or returns false if it's no longer the one that was seen.
pub fn Site.save(self, seen: Snapshot, page: Page) -> Bool {
  // These hold of the page that's replaced too, because the site only saves if that's `seen.page`.
  proved require page.has_every_hour()
  proved require page.is_newer_than(seen.page) or page.fills_in(seen.page) or page.mends(seen.page)
  proved require identical(page.warnings, seen.page.warnings)
    and identical(page.rest, seen.page.rest)

  // Whatever it replaces, a forecast is never far from the time when it was computed.
  proved require page.last_upload is some(upload)
    and upload.hours.first() is some(first)
    and swells.is_timely(upload.computed_at, first.at, upload.hours.size)

  // It sends this very page, to the beach that was read, on condition that nothing has changed.
  claim before web.Client.request(_, path, call) {
    path == address_of(seen.beach)
      and call.method == "PUT"
      and call.body is :json(body)
      and body == json.encode(page)
      and if seen.etag is some(etag) {
        call.headers.has(("if-match", etag))
      } else {
        call.headers.has(("if-none-match", "*"))
      }
  }

  claim web.Client.request called
  claim if succeeds { result == (web.Client.request returned _) }

  condition: (Str, Str) = if seen.etag is some(etag) {
    ("if-match", etag)
  } else {
    ("if-none-match", "*")
  }

  body = json.encode(page)
  call = web.Request { method: "PUT", headers: [condition], body: :json(body) }
  _ = @api.request(address_of(seen.beach), call) catch e {
    if e.code == "412" and e.had_no_effect() { return false }
    fail e
  }

  true
}

fn address_of(beach: Str) -> Url { "/beaches/{beach}" }
