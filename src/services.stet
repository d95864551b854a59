// The journey planner, which has the stopping plans, and the service that has the compositions.
import error
import json { Json }
import settings
import system
import web
import ./composition { Composition }
import ./fields
import ./plan { Plan }
import ./planner
import ./trip

pub type Services { planner: web.Client, compositions: web.Client }

pub type Failure = unknown_train | unusable(LogLine)

Failure is Shown {
  fn text(self) -> LogLine {
    match self {
      :unknown_train => "the service doesn't know this train"
      :unusable(why) => why
    }
  }
}

pub fn from_settings() -> Services {
  plans = settings.url("PLANS_URL") else fail error.bad_request("PLANS_URL isn't set")
  compositions =
    settings.url("COMPOSITIONS_URL") else fail error.bad_request("COMPOSITIONS_URL isn't set")
  Services { planner: client_for(plans), compositions: client_for(compositions) }
}

// A cache that answered a reread with the same old revision would defeat it.
fn client_for(url: Url) -> web.Client {
  web.Client {
    site: web.site(url),
    timeout: 5s,
    headers: [("accept", "application/json"), ("cache-control", "no-cache")],
    retry: web.Retry { max_attempts: 3, statuses: [429, 500, 502, 503, 504], time_limit: 20s },
  }
}

pub fn Services.plan(self, train: u32) -> Plan {
  claim if succeeds { result.has_call_for(train) }

  listing = fetch<planner.Listing>(@planner, "/plans/{train}", fields.check_plan)
  if listing.train != train {
    fail Failure.unusable("the answer is for train {listing.train}")
  }

  linked = plan.link(listing) catch flaw { fail Failure.unusable("{flaw}") }
  if trip.calls_of(linked, train).is_empty() {
    fail Failure.unusable("the answer has no call for train {train}")
  }

  linked
}

pub fn Services.composition(self, train: u32) -> Composition {
  listing =
    fetch<composition.Listing>(@compositions, "/compositions/{train}", fields.check_composition)
  if listing.train != train {
    fail Failure.unusable("the answer is for train {listing.train}")
  }

  composition.gather(listing) catch repeat { fail Failure.unusable("{repeat}") }
}

fn fetch<T: Json + Owned>(
  service: web.Client,
  path: Url,
  check_fields: fn(json.Node) fails json.Error,
) -> T {
  // A body may end with its connection, since JSON that's cut short doesn't parse.
  request = web.Request { decompress: true, allow_close_delimited: true }
  response = service.request(path, request) catch e {
    fail if e.cause is :missing { Failure.unknown_train } else { Failure.unusable("{e}") }
  }

  // The decoder refuses a repeated field and a value that's too deep, and says where they are.
  options = json.Options { allow_duplicates: true, keep_deeper_raw: true }

  // This comes first, or a misspelt field that's required would only be called missing.
  check_fields(json.parse_with(response.body, options).root()) catch e {
    fail Failure.unusable(
      "the response isn't the expected JSON: {system.unquoted_line(e.public_message())}"
    )
  }

  response.parse_json<T>() catch e { fail Failure.unusable("{e}") }
}
