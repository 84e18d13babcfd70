// What the calls to the two services have in common.
import error
import json { Json }
import system
import tasks
import web

pub type Attempts = Int where it >= 1

// How long each attempt at a call may take, and how many there may be.
pub data Patience { timeout: Duration, attempts: Attempts }

// Every call in SERVICES.md is safe to repeat, so even a 500 is tried again. The client's retry
// budget is off, since it would let calls that keep failing use up the attempts of the others.
pub fn Patience.apply_to(self, api: web.Client) -> web.Client {
  retry = web.Retry {
    max_attempts: @attempts,
    statuses: [408, 429, 500, 502, 503, 504],
    budget: false,
  }

  web.Client { ..api, timeout: @timeout, retry }
}

// A call that has failed for good. `errand` is what the service was asked, as in "to commit it".
pub data Failure { service: LogLine, errand: LogLine, reason: error.Error }

pub Failure is Shown {
  fn text(self) -> LogLine { "asking {@service} {@errand}: {@reason}" }
}

// Whether the service objects to what it was sent, so that other calls may well work. A 408 or a
// 429 only says that it's busy, and a 409 that the record isn't open.
pub fn Failure.is_refusal(self) -> Bool {
  status = @reason.code.to_int() else return false
  status is 400..=499 and status is not 408 | 409 | 429
}

// Nothing limits the size of a photo or of an inspection, so this lifts the client's own limit.
// It's isolated so that a reply that's too large for memory is a failed call like any other.
pub fn request_unlimited(
  api: web.Client,
  path: Url,
  call: web.Request = web.Request {},
) -> web.Response fails error.Error {
  unlimited = web.Request { ..call, max_body: system.no_limit }
  tasks.isolated(() => api.request(path, unlimited)) catch tasks.StopReport(report) {
    fail error.other("{report}")
  }
}

// Only a 204 says that a write was done. Any other 2xx may be a gateway's maintenance page.
pub fn confirm(response: web.Response) fails error.Error {
  if response.status != 204 {
    fail error.other("the peer responded with {response.status}, not 204")
  }
}

pub data Page is Json { inspections: List<Text>, has_more: Bool }

// Adds the ids on every page of a list to `ids`, which keeps the earlier pages if a later one
// fails. `page_after` fetches the page that follows an id.
pub fn list_all(edit ids: List<Text>, page_after: fn(Str) -> Page fails error.Error) {
  var last = ""
  loop {
    page = page_after(last)

    // Without these two checks, a service that kept sending one page would keep the loop going.
    for id in page.inspections {
      if id <= last { fail error.other("the list of inspections is out of order") }
      ids.push(id)
      last = id
    }

    if not page.has_more { return }
    if page.inspections.is_empty() {
      fail error.other("the list of inspections has an empty page")
    }
  }
}
