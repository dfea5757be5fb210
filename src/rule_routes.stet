// The routes with which reviewers say what's risky.
import error
import json { Json }
import server/http { Created, Reply, Request, Response, SignedIn }
import server/verbs { Verbs }
import ./access
import ./paging { Page, Wanted }
import ./policy { Listed }
import ./screening { Distance, Phrase, Rule }
import ./state { database, State }

pub fn add_routes(edit router: http.Router<Text>) {
  router.read("GET /rules", list)
  router.write("POST /rules", add)
  router.write("DELETE /rules/:number", retire)
}

data RuleView {
  number: Int,
  phrase: Text,
  excuses: List<Text>,
  distance: Int,
  warning: Text?,
  added_by: Text,
  added_at: Moment,
  retired_by: Text?,
  retired_at: Moment?,
}

RuleView is Json

fn view(state: State, number: Int, listed: Listed) -> RuleView {
  Listed { rule, added_by, added_at, retired_by, retired_at } = listed
  RuleView {
    number,
    phrase: rule.phrase.text,
    excuses: rule.excuses.map(excuse => excuse.text),
    distance: rule.distance,
    warning: rule.warning?.text,
    added_by: state.name_of(added_by),
    added_at,
    retired_by: retired_by.map(id => state.name_of(id)),
    retired_at,
  }
}

fn list(caller: SignedIn<Text>, request: Request, wanted: Wanted) -> Page<RuleView> {
  database.read(request, state => {
    access.require_role(state, caller.id, :reviewer)
    rules = state.policy.rules.all()
    paging.of(
      rules.page(wanted.from, wanted.limit, (number, listed) => view(state, number, listed))
    )
  })
}

type PhraseText = Text where it.char_count() <= 200, "can have at most 200 characters"
type WarningText = Text where it.char_count() <= 1_000, "can have at most 1,000 characters"
type Excuses = List<PhraseText> where it.size <= 20, "can have at most 20 items"

data NewRule is Json {
  phrase: PhraseText,
  excuses: Excuses = [],
  distance: Distance = 3,
  warning: WarningText? = none,
}

fn phrase_in(field: Str, text: Str) -> Phrase {
  error.check_field(field, Phrase.from_text(text), "needs a word")
}

fn add(caller: SignedIn<Text>, request: Request, new: NewRule) -> Response {
  database.write(request, caller, (state, tx) => {
    access.require_role(state, tx.user_id, :reviewer)
    rule = Rule {
      phrase: phrase_in("phrase", new.phrase),
      excuses: new.excuses.map(text => phrase_in("excuses", text)),
      distance: new.distance,
      warning: new.warning.map(text => phrase_in("warning", text)),
    }

    number = state.policy.add(rule, tx.user_id, tx.now)
    Created(view(state, number, state.policy.rules.get(number) else panic("it was just added")))
      .respond()
  })
}

fn retire(caller: SignedIn<Text>, request: Request, number: Int) -> Response {
  database.write(request, caller, (state, tx) => {
    access.require_role(state, tx.user_id, :reviewer)
    state.policy.retire(number, tx.user_id, tx.now)
    http.empty(204)
  })
}
