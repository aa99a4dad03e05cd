// What analysts can learn from a study. They only get totals.
import json { Json }
import server/http { Request }
import server/verbs { Verbs }
import ./accuracy { Accuracy, Fraction }
import ./roles { Analyst }
import ./state { database }

pub fn add_routes(edit router: http.Router<Text>) {
  router.read("GET /studies/:id/results", results)
}

data Results { started: Int, completed: Int, tests: Accuracy, hit_rate: Fraction? }
Results is Json { writes_null = true }

fn results(analyst: Analyst, request: Request, id: Str) -> Results {
  database.read(request, state => {
    _ = state.study(id)
    var completed = 0, tests = Accuracy {}
    state.visit_completed(analyst, id, survey => {
      completed += 1
      tests.add(survey)
    })

    Results {
      started: state.count_started(analyst, id),
      completed,
      tests,
      hit_rate: tests.hit_rate(),
    }
  })
}
