// A member's own surveys, and the points that they've earned her.
part proofs/names, proofs/privacy

import error
import json { Json }
import random { Rng }
import server/http { Request, Response, SignedIn }
import server/saved_state { Tx }
import server/verbs { Verbs }
import ./design {
  Combination, Design, Feature, Features, Lunch, Name, Price, Prices, ingredient_key,
}
import ./entropy { fresh_rng }
import ./menu { Menu }
import ./pairs { Pair }
import ./scores { Money }
import ./state { database, State }
import ./study { Study }
import ./survey { Side, Survey }
import ./wording { NamedCombination }

pub fn add_routes(edit router: http.Router<Text>) {
  router.with(wording.many_names, group => group.write("PUT /studies/:id/survey", start))
  router.read("GET /studies/:id/survey", show)
  router.write("POST /studies/:id/survey/answers", answer)
  router.write("POST /studies/:id/survey/undo", undo)
  router.read("GET /points", points)
}

data LunchView { options: Map<Text, Text>, price: Price, ingredients: List<Text> }

// A test pair looks like any other.
data PairView { number: Int, a: LunchView, b: LunchView }
type Status = asking | too_few_lunches | complete

data SurveyView is Json {
  status: Status,
  exclude: List<Text>,
  answered: Int,
  total: Int,
  pair: PairView? = none,
  worths: Map<Text, Map<Text, Money>>? = none,
  would_pay: Money? = none,
  points: Int? = none,
}

fn lunch_view(design: Design, lunch: Lunch) -> LunchView {
  LunchView {
    options: wording.name_options(design, lunch),
    price: lunch.price,
    ingredients: design.ingredients_in(lunch).keys(),
  }
}

fn view_of(study: Study, survey: Survey) -> SurveyView {
  // She's shown the number and the sides that her answer will be taken for.
  claim if survey.stage is :asking(asked) {
    result.pair is some(shown)
      and shown.number == survey.pair_number
      and shown.a == lunch_view(study.design, asked.a)
      and shown.b == lunch_view(study.design, asked.b)
  }

  design = study.design
  var view = SurveyView {
    status: :too_few_lunches,
    exclude: survey.excluded.keys(),
    answered: survey.answer_count(),
    total: study.pair_count(),
  }

  match survey.stage {
    :too_few_lunches => {}
    :asking(Pair { a, b }) => {
      view.status = :asking
      view.pair = PairView {
        number: survey.pair_number,
        a: lunch_view(design, a),
        b: lunch_view(design, b),
      }
    }
    // Her scores are kept back until now, since seeing them could sway her answers.
    :complete => {
      view.status = :complete
      view.worths = worths_view(design, survey)
      view.would_pay = survey.scores.would_pay
      view.points = study.points
    }
  }

  view
}

// Leaves out the options that she excluded.
fn worths_view(design: Design, survey: Survey) -> Map<Text, Map<Text, Money>> {
  var by_feature = Map<Text, Map<Text, Money>>()
  for at, feature in design.features {
    edit by_option = by_feature.get_or_insert(feature.name, Map())
    for position, option in feature.options {
      if option.is_free_of(survey.excluded) {
        by_option[option.name] = survey.scores.worths[at][position]
      }
    }
  }

  by_feature
}

// No study can list more: 30 for each of 20 options of 10 features.
type IngredientNames = List<Name> where it.size <= 6_000

// `exclude` has no default, so that a client can't lose a member's exclusions by leaving it out.
data Exclusions is Json { exclude: IngredientNames }

// Starts the survey, or changes the exclusions of one that's under way.
fn start(caller: SignedIn<Text>, request: Request, id: Str, sent: Exclusions) -> Response {
  // What's saved is all that she sent, read for the study that she named.
  claim before State.exclude(_, _, study_id, excluded, _, _) {
    study_id == id
      and any State.study(_, wanted) returned study {
        wanted == id and wording.covers(study.design, excluded, sent.exclude)
      }
  }

  // A design never changes, so the menu can be drawn without holding up other writes.
  study = database.state().study(id)
  excluded = wording.read_ingredients(study.design, sent.exclude)
  seed = fresh_rng()
  drawn = request.compute(() => {
    var rng = copy seed
    Menu(study.design, excluded, edit rng)
  })

  database.write(request, caller, (state, tx) => {
    http.json_of(200, exclude_reply(edit state, edit tx, id, excluded, drawn, fresh_rng()))
  })
}

// proofs/privacy.stet covers this and the other three replies, so put any new logic in them.
fn exclude_reply(
  edit state: State,
  edit tx: Tx,
  id: Str,
  excluded: Set<Text>,
  drawn: Menu,
  seed: Rng,
) -> SurveyView {
  var rng = copy seed
  survey = state.exclude(edit tx, id, excluded, drawn, edit rng)
  view_of(state.study(id), survey)
}

fn show(caller: SignedIn<Text>, request: Request, id: Str) -> SurveyView {
  database.read(request, state => survey_reply(state, caller, id))
}

fn survey_reply(state: State, caller: SignedIn<Text>, id: Str) -> SurveyView {
  view_of(state.study(id), error.found(state.own_survey(caller, id)))
}

data Choice { pair: Int, choice: Side, would_buy: Bool? }
Choice is Json { null_is_none = false }

fn answer(caller: SignedIn<Text>, request: Request, id: Str, sent: Choice) -> Response {
  // What's saved is what she sent, for the study and the pair that she named.
  claim before State.answer(_, _, study_id, pair_number, side, would_buy, _) {
    study_id == id
      and pair_number == sent.pair
      and side == sent.choice
      and would_buy == sent.would_buy
  }

  database.write(request, caller, (state, tx) => {
    http.json_of(200, answer_reply(edit state, tx, id, sent, fresh_rng()))
  })
}

fn answer_reply(edit state: State, tx: Tx, id: Str, sent: Choice, seed: Rng) -> SurveyView {
  var rng = copy seed
  survey = state.answer(tx, id, sent.pair, sent.choice, sent.would_buy, edit rng)
  view_of(state.study(id), survey)
}

// `pair` is the number of the one that she's being asked now.
data Undo is Json { pair: Int }

fn undo(caller: SignedIn<Text>, request: Request, id: Str, sent: Undo) -> Response {
  claim before State.undo(_, _, study_id, pair_number, _) {
    study_id == id and pair_number == sent.pair
  }

  database.write(request, caller, (state, tx) => {
    http.json_of(200, undo_reply(edit state, tx, id, sent, fresh_rng()))
  })
}

fn undo_reply(edit state: State, tx: Tx, id: Str, sent: Undo, seed: Rng) -> SurveyView {
  var rng = copy seed
  survey = state.undo(tx, id, sent.pair, edit rng)
  view_of(state.study(id), survey)
}

data AwardView { study: Text, points: Int, earned_at: Moment }
data PointsView is Json { total: Int, awards: List<AwardView> }

fn points(caller: SignedIn<Text>, request: Request) -> PointsView {
  database.read(request, state => {
    awards = state.own_awards(caller).map(((study, award)) => {
      AwardView { study, points: award.points, earned_at: award.earned_at }
    })

    PointsView { total: awards.sum(award => award.points), awards }
  })
}
