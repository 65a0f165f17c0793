// The routes for projects. A project is one team's suite, with its own people and history.
import error
import json { Json }
import server/http { Created, Reply, Request, Response, SignedIn }
import server/verbs { Verbs }
import ./names { ProjectName }
import ./state { Project, database }

const max_projects_per_creator = 100

pub fn add_routes(edit router: http.Router<Text>) { router.write("POST /projects", create) }

data NewProject is Json { name: ProjectName }
data ProjectView is Json { id: Text, name: Text }

fn create(caller: SignedIn<Text>, request: Request, new: NewProject) -> Response {
  database.write(request, caller, (state, tx) => {
    if state.projects.count_by(it => it.creator, tx.user_id) >= max_projects_per_creator {
      fail error.conflict("You've created too many projects.", code: "too_many_projects")
    }

    id = tx.new_id()
    state.projects.insert(id, Project { name: new.name, creator: tx.user_id })
    Created(ProjectView { id, name: new.name }).respond()
  })
}
