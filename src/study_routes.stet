// Publishing, reading and closing studies.
import error
import json { Json }
import random
import server/http { Created, Request, Response, SignedIn }
import server/saved_state { Tx }
import server/verbs { Verbs }
import ./design { Design, Features, Name, Prices }
import ./menu
import ./roles { Planner }
import ./state { database }
import ./study { LearningPairs, Points, Study, TestPairs }
import ./wording { NamedCombination, NamedCombinations }

pub fn add_routes(edit router: http.Router<Text>) {
  router.with(wording.many_names, group => group.write("POST /studies", publish))
  router.read("GET /studies", list)
  router.read("GET /studies/:id", show)
  router.write("POST /studies/:id/close", close)
}

data NewStudy is Json {
  title: Name,
  features: Features,
  prices: Prices,
  impossible: NamedCombinations = [],
  learning_pairs: LearningPairs = 12,
  test_pairs: TestPairs = 3,
  points: Points,
  ask_to_buy: Bool = false,
}

data StudyView is Json {
  id: Text,
  title: Text,
  open: Bool,
  features: Features,
  prices: Prices,
  impossible: List<NamedCombination>,
  ingredients: List<Text>,
  learning_pairs: Int,
  test_pairs: Int,
  points: Int,
  ask_to_buy: Bool,
}

fn view_of(id: Str, study: Study) -> StudyView {
  Design { features, prices, impossible } = study.design
  StudyView {
    id,
    title: study.title,
    open: study.is_open,
    features,
    prices,
    impossible: impossible.map(combination => wording.name_combination(features, combination)),
    ingredients: study.design.ingredients().keys(),
    learning_pairs: study.learning_pairs,
    test_pairs: study.test_pairs,
    points: study.points,
    ask_to_buy: study.ask_to_buy,
  }
}

// Taking a Planner refuses others early. The proof needs the role that the change itself sees.
fn check_planner(tx: Tx) {
  if tx.role < roles.planner { fail error.forbidden() }
}

fn publish(planner: Planner, request: Request, new: NewStudy) -> Response {
  design = wording.read_design(new.features, new.prices, new.impossible)
  has_pair = request.compute(() => {
    var rng = random.new(0)  // A menu's size doesn't depend on the draw.
    menu.draw_menu(design, Set(), edit rng).size >= 2
  })

  error.check(has_pair, "fewer than two lunches can be made", code: "too_few_lunches")
  study = Study {
    title: new.title,
    design,
    learning_pairs: new.learning_pairs,
    test_pairs: new.test_pairs,
    points: new.points,
    ask_to_buy: new.ask_to_buy,
  }

  database.write(request, planner.caller, (state, tx) => {
    check_planner(tx)
    id = tx.new_id()
    state.studies.insert(id, study)
    Created(view_of(id, study)).respond()
  })
}

type PageSize = Int where 1 <= it <= 200
data Wanted is http.Query { from: Text = "", limit: PageSize = 50 }

data Summary { id: Text, title: Text, open: Bool, points: Int }
data Summaries { studies: List<Summary>, next: Text? }
Summaries is Json { writes_null = true }

// The newest come first.
fn list(_: SignedIn<Text>, request: Request, wanted: Wanted) -> Summaries {
  database.read(request, state => {
    page = state.studies.all().reversed().page(wanted.from, wanted.limit, (id, study) => {
      Summary { id, title: study.title, open: study.is_open, points: study.points }
    })

    Summaries { studies: page.items, next: page.next }
  })
}

fn show(_: SignedIn<Text>, request: Request, id: Str) -> StudyView {
  database.read(request, state => view_of(id, state.study(id)))
}

fn close(planner: Planner, request: Request, id: Str) -> Response {
  database.write(request, planner.caller, (state, tx) => {
    check_planner(tx)
    if not state.studies.update(id, study => study.is_open = false) { fail error.not_found() }
    http.empty(204)
  })
}
