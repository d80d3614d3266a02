// The cheapest complete combinations for a wedding. They're worked out for each request, so they
// always follow the vendors' current terms for whatever isn't booked.
import cores
import error
import format
import tasks
import url
import server/db
import server/http
import server/slots
import server/verbs { Verbs }
import ./access { CoupleOrPlanner }
import ./planning/booking
import ./planning/offer { Package }
import ./planning/report { Report }
import ./planning/search { Count }
import ./planning/wedding { Guests, Wedding }
import ./plans { Plan }
import ./shortlists
import ./wire

// A shortlist can be contrived so that searching it takes years. These keep one from holding up
// other callers.
const max_search_time = 8s
const searches_at_once = slots.Limit { name: "searches", max_per_key: 4 }

pub fn add_routes(edit router: http.Router<Text>) {
  // A search saves nothing, so a trial can't change the wedding.
  claim before http.Router.adds(_, route, _) { not route.writes }

  // Without a time limit of the route's own, only two searches on a core may go past its CPU limit.
  router.with(
    http.Options { ..wire.many_packages, time_limit: 30s },
    group => group.read("GET /weddings/:id/combinations", list_combinations),
  )
}

// With `guests`, the request is a trial of that count in place of the wedding's own.
data Wanted { limit: Count = 5, guests: Guests? = none }
Wanted is http.Query { null_is_none = false }  // So `?guests=` gets 400.

const option_names = format.names_of<Wanted, http.InQuery>()

// The library would ignore one, and a mistyped trial would look as if it had worked.
fn refuse_unknown_options(request: http.Request) {
  (_, query) = request.target().cut('?')
  for option in url.parse_query(query else "") {
    if option_names.has(option.name) { continue }
    fail error.with_field(
      error.bad_request("isn't a known field", code: "unknown_name"),
      option.name,
    )
  }
}

fn list_combinations(
  reader: CoupleOrPlanner,
  request: http.Request,
  id: Int,
  wanted: Wanted,
) -> Report {
  // The reply is about the wedding in the path, its bookings and its shortlist, as they were read
  // for this caller. A trial differs only in its guest count.
  claim if succeeds {
    any plans.load_visible(_, _, plan_id) returned plan {
      any shortlists.load(_, _, shortlist_id) returned shortlist {
        plan_id == id
          and shortlist_id == id
          and result.answers(
            Wedding { ..plan.wedding, guests: wanted.guests else plan.wedding.guests },
            booking.candidates(plan.booked, shortlist),
            wanted.limit,
          )
      }
    }
  }

  // Whatever count is tried, no combination does without a package that's booked.
  claim if succeeds {
    any plans.load_visible(_, _, plan_id) returned plan {
      plan_id == id and result.keeps(plan.booked)
    }
  }

  refuse_unknown_options(request)
  with_search_slot(reader, () => {
    (plan, shortlist) = load(reader, id)
    report_on(plan, shortlist, wanted)
  })
}

fn with_search_slot(reader: CoupleOrPlanner, work: fn() -> Report fails error.Error) -> Report {
  slots.try_run(searches_at_once, reader.user.caller.id, work)
    else fail error.new(429, "Wait for your other searches to finish.", code: "too_many_searches")
}

// The snapshot ends before the search begins, so that it doesn't hold a connection.
fn load(reader: CoupleOrPlanner, id: Int) -> (Plan, List<Package>) {
  db.snapshot(tx => (plans.load_visible(reader, edit tx, id), shortlists.load(reader, edit tx, id)))
}

fn report_on(plan: Plan, shortlist: [Package], wanted: Wanted) -> Report {
  tried = plan.trial(wanted.guests else plan.wedding.guests)
  candidates = booking.candidates(plan.booked, shortlist)
  found = report_in_time(tried, candidates, wanted.limit)
  proof report.bookings_are_kept(found, tried, candidates, wanted.limit, plan.booked)
  found
}

// The best so far is never sent, since the couple would take it for the cheapest.
fn report_in_time(wedding: Wedding, candidates: [Package], count: Count) -> Report {
  claim if succeeds { result.answers(wedding, candidates, count) }

  tasks.limit_waits(max_search_time, () => {
    cores.compute(() => Report.of(wedding, candidates, count)) else {
      if not tasks.is_canceled() { fail error.unavailable("too many searches are waiting") }
      fail error.new(
        422,
        "The search ran out of time. Try a shorter shortlist.",
        code: "search_too_long",
      )
    }
  })
}
