// Publishing studies.
import json { Json }
import server/http { Created, Request, Response }
import server/verbs { Verbs }
import ./design { Design, Features, Name, Prices }
import ./roles { Planner }
import ./state { database, Study }

pub fn add_routes(edit router: http.Router<Text>) {
  router.with(http.Options { max_body: 2_000_000 }, group => group.write("POST /studies", publish))
}

data NewStudy is Json { title: Name, features: Features, prices: Prices }
data StudyView is Json { id: Text, title: Text, features: Features, prices: Prices }

fn view_of(id: Str, study: Study) -> StudyView {
  StudyView { id, title: study.title, features: study.design.features, prices: study.design.prices }
}

fn publish(planner: Planner, request: Request, new: NewStudy) -> Response {
  study = Study { title: new.title, design: Design(new.features, new.prices) }
  database.write(request, planner.caller, (state, tx) => {
    id = tx.new_id()
    state.studies.insert(id, study)
    Created(view_of(id, study)).respond()
  })
}
