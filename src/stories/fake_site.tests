// A stand-in for the live site. It fails the test if a save breaks a rule that must always hold.
import json
import server/scenarios { FakeResponse, PeerRequest, Peers }
import ../hours { Hour }
import ../pages { Page }
import ../samples { hour }
import ../surf { Height }

pub data Stored { body: Text, version: Int }

fn Stored.etag(self) -> Text { "\"{@version}\"" }

fn Stored.page(self) -> Page {
  pages.decode(@body) catch _ { panic("the page is valid") }
}

pub type Mishap =
  | edited_first(at: Int, height: Height)
  | reply_lost
  | stored_then_failed(after: Duration)  // The page is stored at once, and the answer is 500.
  | refused(status: Int)
  | lost_to(rival: Text)  // Another page is stored, and there's no reply.

pub shared type FakeSite {
  pub readonly stored: Map<Text, Stored> = Map(),
  etag_substitute: (Text, Text)? = none,  // a header that's sent in place of the ETag
  mishaps: List<Mishap> = [],  // for the next saves, in order
  read_refusal: Int? = none,  // the status of the next read
  hours: List<Hour> = [],  // those that each save has to have
  missing_status: Int = 404,  // for a beach that has no page
  expects_mends: Bool = false,  // whether a save may change a calculation and not its computed_at
  pub readonly saves_sent: Int = 0,
}

pub fn FakeSite.new() -> FakeSite { FakeSite {} }

pub FakeSite is Peers {
  fn respond(edit self, request: PeerRequest) -> FakeResponse {
    expect request.header("authorization") == "Bearer placeholder-token"
    match request.route {
      ["GET", "beaches", beach] => {
        if @read_refusal.take() is some(status) { return FakeResponse { status } }
        stored = @stored.get(beach) else return FakeResponse { status: @missing_status }
        header: (Text, Text) = @etag_substitute else ("etag", stored.etag())
        FakeResponse { headers: [header], body: stored.body }
      }
      ["PUT", "beaches", beach] if @mishaps.is_empty() => @put(beach, request)
      ["PUT", "beaches", beach] => match @mishaps.remove(0) {
        :edited_first(at, height) => {
          @correct(at, height)
          @put(beach, request)
        }
        :reply_lost => FakeResponse { ..@put(beach, request), status: 0 }
        :stored_then_failed(after) => FakeResponse {
          ..@put(beach, request),
          status: 500,
          delay_ms: after.ms(),
        }
        :refused(status) => FakeResponse { status }
        :lost_to(rival) => {
          @store(beach, rival)
          FakeResponse { status: 0 }
        }
      }
      else => FakeResponse { status: 400 }
    }
  }
}

fn FakeSite.put(edit self, beach: Str, request: PeerRequest) -> FakeResponse {
  expect request.header("if-match") is not none or request.header("if-none-match") == "*"
  @saves_sent += 1
  if request.header("if-match") != @stored.get(beach)?.etag() {
    return FakeResponse { status: 412 }
  }

  before = @page(beach)
  @store(beach, request.body)
  after = @page(beach)
  expect after.heights.keys() == @hours
  expect after.warnings?.text() == before.warnings?.text()
  if before.last_upload is some(replaced) {
    upload = after.last_upload else panic("a save records its upload")
    expect upload.computed_at >= replaced.computed_at
    is_mend = @expects_mends and upload.hours != replaced.hours
    if upload.computed_at == replaced.computed_at and not is_mend {
      expect upload.hours == replaced.hours and @hours.any(at => not before.heights.has(at))
    }
  }

  FakeResponse { status: 204 }
}

// ## Its pages

pub fn FakeSite.page(self, beach: Str) -> Page { @stored.get(beach)?.page() else Page {} }

pub fn FakeSite.heights(self, beach: Str = "bondi") -> List<Height> {
  @page(beach).heights.values()
}

pub fn FakeSite.store(edit self, beach: Str, body: Str) {
  @stored[beach] = Stored { body, version: (@stored.get(beach)?.version else 0) + 1 }
}

pub fn FakeSite.remove_page(edit self, beach: Str) { _ = @stored.swap_remove(beach) }

pub fn FakeSite.lose_last_upload(edit self) {
  @store("bondi", json.encode(Page { ..@page("bondi"), last_upload: none }))
}

// ## How it answers, and what it expects

pub fn FakeSite.plan(edit self, mishap: Mishap, times: Int = 1) { @mishaps.grow_by(times, mishap) }

pub fn FakeSite.refuse_next_read(edit self, status: Int) { @read_refusal = status }

pub fn FakeSite.require_hours(edit self, start: Int, count: Int) {
  @hours = List.filled_by(count, index => hour(start + index))
}

pub fn FakeSite.substitute_etag(edit self, name: Str, value: Str) {
  @etag_substitute = (name, value)
}

pub fn FakeSite.answer_missing_with(edit self, status: Int) { @missing_status = status }

pub fn FakeSite.expect_mends(edit self) { @expects_mends = true }

// ## What a forecaster does

// A forecaster corrects an hour, and writes a warning about it.
pub fn FakeSite.correct(edit self, at: Int, height: Height, beach: Str = "bondi") {
  var page = @page(beach)
  page.heights[hour(at)] = height
  page.warnings = json.RawJson.read_json("[\"Strong rip at {at}\"]")
  @store(beach, json.encode(page))
}

pub fn FakeSite.delete_hour(edit self, at: Int) {
  var page = @page("bondi")
  page.heights.retain((each, _) => each != hour(at))
  @store("bondi", json.encode(page))
}

pub fn FakeSite.delete_flags(edit self) {
  @store("bondi", json.encode(Page { ..@page("bondi"), outdated: [] }))
}

// A forecaster corrects the swell's first hour, wherever the page has that now.
pub fn FakeSite.correct_onset(edit self, height: Height) {
  index = @heights().find_where(each => each > 0) else panic("the page has a swell")
  @correct(12 + index, height)
}

// Puts this very JSON in place of an hour's height.
pub fn FakeSite.write_height(edit self, at: Int, written: Str) {
  (before, after) = @stored["bondi"].body.cut_text("\"{hour(at)}\":")
  rest = after else panic("the page has that hour")
  end = rest.find(',') else panic("it's not the last hour")
  @store("bondi", "{before}\"{hour(at)}\":{written}{rest[end..]}")
}
