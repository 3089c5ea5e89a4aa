// The routes for studies.
import error
import json { Json }
import server/http { Created, Reply, Request, Response }
import server/verbs { Verbs }
import ./access { Scientist }
import ./design { Design }
import ./names { Name }
import ./state { database }

pub fn add_routes(edit router: http.Router<Text>) { router.write("POST /studies", create) }

data Study is Json { name: Name, design: Design }

fn create(by: Scientist, request: Request, study: Study) -> Response {
  database.write(request, by.caller, (state, _) => {
    if state.studies.has(study.name) {
      fail error.conflict("a study has that name", code: "name_taken")
    }

    state.studies.insert(study.name, study.design)
    Created(study).respond()
  })
}
