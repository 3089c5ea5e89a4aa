// The routes for studies.
import error
import json { Json }
import server/http { Created, Reply, Request, Response, Staff }
import server/verbs { Verbs }
import ./access { Scientist }
import ./design { Design }
import ./names { Name }
import ./state { database }

pub fn add_routes(edit router: http.Router<Text>) {
  router.read("GET /studies", list)
  router.read("GET /studies/:study", show)

  // allow(mass-assignment): a scientist sets all of a design.
  router.write("POST /studies", create)

  // allow(mass-assignment): a scientist sets all of a design.
  router.write("PUT /studies/:study/design", redesign)
}

data Study is Json { name: Name, design: Design }
data StudyNames is Json { studies: List<Text> }

fn list(_: Staff<Text>, request: Request) -> StudyNames {
  database.read(request, state => StudyNames { studies: state.studies.all().keys() })
}

fn show(_: Staff<Text>, study: Name) -> Study {
  Study { name: study, design: error.found(database.state().studies.get(study)) }
}

fn create(by: Scientist, request: Request, study: Study) -> Response {
  database.write(request, by.caller, (state, _) => {
    if state.studies.has(study.name) {
      fail error.conflict("a study has that name", code: "name_taken")
    }

    state.studies.insert(study.name, study.design)
    Created(study).respond()
  })
}

fn redesign(by: Scientist, request: Request, study: Name, design: Design) -> Response {
  database.write(request, by.caller, (state, _) => {
    if not state.studies.has(study) { fail error.not_found() }
    state.studies.put(study, design)
    http.json_of(200, Study { name: study, design })
  })
}
