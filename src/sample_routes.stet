// The routes with which reviewers set the required share, and draw, read, judge and close samples.
import codec
import error
import format
import json { Json }
import server/http { Created, Reply, Request, Response, SignedIn }
import server/verbs { Verbs }
import ./access
import ./draw { Percent }
import ./judging
import ./paging { Messages, Page, Since, Wanted }
import ./reason { Reason }
import ./sampling { Outcome, Sample, SignOff, Verdict }
import ./staff_view
import ./state { database, Role, State }

pub fn add_routes(edit router: http.Router<Text>) {
  router.read("GET /sampling", show_share)
  router.write("PUT /sampling", set_share)
  router.read("GET /samples", list)
  router.read("GET /samples/:number/picks", list_picks)
  router.read("GET /samples/:number/population", list_population)
  router.read("GET /picks", list_unjudged)
  router.write("POST /samples/:number/verdicts", judge)
  router.write("POST /samples/:number/close", close)
  router.with(http.Options { time_limit: 5m }, group => group.write("POST /samples", draw_all))
}

data Share is Json { percent: Percent }

fn show_share(caller: SignedIn<Text>, request: Request) -> Share {
  database.read(request, state => {
    access.require_role(state, caller.id, :reviewer)
    Share { percent: state.sampling.percent }
  })
}

fn set_share(caller: SignedIn<Text>, request: Request, share: Share) -> Response {
  database.write(request, caller, (state, tx) => {
    access.require_role(state, tx.user_id, :reviewer)
    state.sampling.percent = share.percent
    http.json_of(200, share)
  })
}

data SampleView is Json {
  number: Int,
  adviser: Text,
  population: Int,
  percent: Int,
  size: Int,
  seed: Text,
  drawn_by: Text,
  drawn_at: Moment,
  unjudged: Int,
  failed: Int,
  unsettled: Int,
  closed_by: Text?,
  closed_at: Moment?,
}

fn view(state: State, number: Int, sample: Sample) -> SampleView {
  SampleView {
    number,
    adviser: state.name_of(sample.adviser),
    population: sample.population,
    percent: sample.percent,
    size: sample.picks.size,
    seed: sample.seed,
    drawn_by: state.name_of(sample.drawn_by),
    drawn_at: sample.drawn_at,
    unjudged: state.sampling.count_unjudged(number, sample),
    failed: state.sampling.count_failed(number),
    unsettled: state.findings.count_by(it => it.unsettled_in_sample, number),
    closed_by: sample.sign_off.map(sign_off => state.name_of(sign_off.reviewer)),
    closed_at: sample.sign_off?.at,
  }
}

data Drawn is Json { items: List<SampleView> }

// Each sample is a change of its own, so that messages needn't wait for the whole draw. If this is
// cut short, the next call draws the rest.
fn draw_all(caller: SignedIn<Text>, request: Request) -> Drawn {
  advisers = database.read(request, state => {
    access.require_role(state, caller.id, :reviewer)
    state.people.all_with_key(it => it.role, Role.adviser.name).keys()
  })

  var items = List<SampleView>()
  for adviser in advisers {
    while draw_one(caller, adviser) is some(sample) {
      items.push(sample)
      if sample.population < draw.max_population { break }
    }
  }

  Drawn { items }
}

fn draw_one(caller: SignedIn<Text>, adviser: Str) -> SampleView? {
  database.change(caller, (state, tx) => {
    access.require_role(state, tx.user_id, :reviewer)

    // The seed is made after the messages were sent, so no adviser can foresee the picks.
    number = try state.sampling.draw(adviser, codec.hex(Random.bytes(16)), tx.user_id, tx.now)
    some(view(state, number, state.sampling.samples.get(number) else panic("it was just drawn")))
  })
}

data Filter is http.Query { open: Bool = false }

fn list(
  caller: SignedIn<Text>,
  request: Request,
  wanted: Wanted,
  filter: Filter,
) -> Page<SampleView> {
  database.read(request, state => {
    access.require_role(state, caller.id, :reviewer)
    if filter.open {
      open = state.sampling.samples.all_with_key(it => it.is_open, true).reversed()
      return paging.of(
        open.page(wanted.from, wanted.limit, (number, sample) => view(state, number, sample))
      )
    }

    samples = state.sampling.samples.all().reversed()
    paging.of(
      samples.page(wanted.from, wanted.limit, (number, sample) => view(state, number, sample))
    )
  })
}

data VerdictView { result: Text, reason: Text?, by: Text, at: Moment }

fn verdict_view(state: State, verdict: Verdict) -> VerdictView {
  (by, at) = (state.name_of(verdict.reviewer), verdict.at)
  match verdict.outcome {
    :passed => VerdictView { result: "pass", reason: none, by, at }
    :failed(reason) => VerdictView { result: "fail", reason: some(reason), by, at }
  }
}

data Placed is Json {
  place: Int,
  conversation: Text,
  message: staff_view.Message,
  verdict: VerdictView?,
}

fn placed(state: State, reviewer: Str, number: Int, sample: Sample, place: Int) -> Placed {
  id = state.sampling.message_at(sample, place)
  seat = access.seat_as(state, reviewer, id.conversation, :reviewer)
  Placed {
    place,
    conversation: id.conversation,
    message: staff_view.message(state, seat, id.number),
    verdict: state.sampling.verdicts.get((number, place)).map(it => verdict_view(state, it)),
  }
}

fn list_picks(
  caller: SignedIn<Text>,
  request: Request,
  number: Int,
  since: Since,
) -> Messages<Placed> {
  database.read(request, state => {
    access.require_role(state, caller.id, :reviewer)
    sample = error.found(state.sampling.samples.get(number))
    since.page(
      sample.picks.size,
      count => placed(state, caller.id, number, sample, sample.picks[count - 1]),
    )
  })
}

fn list_population(
  caller: SignedIn<Text>,
  request: Request,
  number: Int,
  since: Since,
) -> Messages<Placed> {
  database.read(request, state => {
    access.require_role(state, caller.id, :reviewer)
    sample = error.found(state.sampling.samples.get(number))
    since.page(sample.population, count => placed(state, caller.id, number, sample, count - 1))
  })
}

data Unjudged is Json { sample: Int, item: format.Flat<Placed> }

// Picks aren't rows, so their list has a cursor of its own: the sample and place to go on from.
fn read_cursor(cursor: Str) -> (Int, Int)? {
  (number, place) = cursor.cut('-')
  (try number.to_int(), try place?.to_int())
}

fn list_unjudged(caller: SignedIn<Text>, request: Request, wanted: Wanted) -> Page<Unjudged> {
  database.read(request, state => {
    access.require_role(state, caller.id, :reviewer)

    // As in the other lists, anything but a cursor gets the first page.
    picks = state.sampling.unjudged_picks(read_cursor(wanted.from) else (1, 0), wanted.limit + 1)
    Page {
      items: picks.first_items(wanted.limit).map(((number, place)) => {
        sample = state.sampling.samples.get(number) else panic("samples are never deleted")
        item = placed(state, caller.id, number, sample, place)
        Unjudged { sample: number, item: format.Flat(item) }
      }),
      next: picks.get(wanted.limit).map(((number, place)) => "{number}-{place}"),
    }
  })
}

data NewVerdict is Json { place: Int, result: Text, reason: Reason? = none }

fn NewVerdict.outcome(self) -> Outcome {
  match (@result[..], @reason) {
    ("pass", none) => :passed
    ("fail", some(reason)) => :failed(reason)
    else => fail error.bad_request("A verdict is a pass with no reason, or a fail with one.")
  }
}

fn judge(caller: SignedIn<Text>, request: Request, number: Int, new: NewVerdict) -> Response {
  database.write(request, caller, (state, tx) => {
    access.require_role(state, tx.user_id, :reviewer)
    judging.judge(edit state, number, new.place, new.outcome(), tx.user_id, tx.now)
    sample = state.sampling.samples.get(number) else panic("it was just judged")
    Created(placed(state, tx.user_id, number, sample, new.place)).respond()
  })
}

fn close(caller: SignedIn<Text>, request: Request, number: Int) -> Response {
  database.write(request, caller, (state, tx) => {
    access.require_role(state, tx.user_id, :reviewer)
    judging.close(edit state, number, SignOff { reviewer: tx.user_id, at: tx.now })
    sample = state.sampling.samples.get(number) else panic("it was just closed")
    http.json_of(200, view(state, number, sample))
  })
}
