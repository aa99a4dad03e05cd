// A member's own survey for a study.
import error
import json { Json }
import random { Rng }
import server/http { Request, Response, SignedIn }
import server/verbs { Verbs }
import ./design { Design, Lunch, Price }
import ./menu
import ./state { database, Study }
import ./survey { Survey }
import ./wording

pub fn add_routes(edit router: http.Router<Text>) {
  router.write("PUT /studies/:id/survey", start)
  router.read("GET /studies/:id/survey", show)
}

data LunchView { options: Map<Text, Text>, price: Price, ingredients: List<Text> }
data PairView { number: Int, a: LunchView, b: LunchView }
data SurveyView is Json { status: Text, exclude: List<Text>, pair: PairView? = none }

fn lunch_view(design: Design, lunch: Lunch) -> LunchView {
  LunchView {
    options: wording.name_options(design, lunch),
    price: lunch.price,
    ingredients: design.ingredients_in(lunch).keys(),
  }
}

fn view_of(study: Study, survey: Survey) -> SurveyView {
  exclude = survey.excluded.keys()
  match survey.stage {
    :too_few_lunches => SurveyView { status: "too_few_lunches", exclude }
    :asking(pair) => {
      (a, b) = (lunch_view(study.design, pair.a), lunch_view(study.design, pair.b))
      SurveyView { status: "asking", exclude, pair: PairView { number: survey.pair_number, a, b } }
    }
  }
}

fn fresh_rng() -> Rng { random.new(Random.bytes(8).load_le64(0)) }

// `exclude` has no default, so that a client can't lose a member's exclusions by leaving it out.
data Exclusions is Json { exclude: List<Text> }

// Starts the survey, or changes the exclusions of one that's under way.
fn start(caller: SignedIn<Text>, request: Request, id: Str, sent: Exclusions) -> Response {
  // A design never changes, so the menu can be drawn without holding up other writes.
  study = database.state().study(id)
  excluded = wording.read_ingredients(study.design, sent.exclude)
  seed = fresh_rng()
  lunches = request.compute(() => {
    var rng = copy seed
    menu.draw_menu(study.design, excluded, edit rng)
  })

  database.write(request, caller, (state, tx) => {
    var rng = fresh_rng()
    http.json_of(200, view_of(study, state.exclude(edit tx, id, excluded, lunches, edit rng)))
  })
}

fn show(caller: SignedIn<Text>, request: Request, id: Str) -> SurveyView {
  database.read(
    request,
    state => view_of(state.study(id), error.found(state.own_survey(caller, id))),
  )
}
