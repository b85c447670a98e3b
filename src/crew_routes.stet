// The routes that say who works on a mosaic.
import error
import json { Json }
import server/http { Request, Response, SignedIn }
import server/verbs { Verbs }
import ./access
import ./crew { Post, Role }
import ./names { Name }
import ./state { database }

pub fn add_routes(edit router: http.Router<Text>) {
  router.read("GET /mosaics/:id/crew", list)
  router.write("PUT /mosaics/:id/crew/:member", appoint)
  router.write("DELETE /mosaics/:id/crew/:member", remove)
}

data PostView { name: Text, role: Role, sections: List<Name> }
data CrewView is Json { crew: List<PostView> }

// The JSON may be over 40 MB, so it's written in the read, which lets other requests run.
fn list(caller: SignedIn<Text>, request: Request, id: Str) -> Response {
  database.read(request, state => {
    posts = access.viewer_for(state, caller, id).crew(state)
    crew = posts.map(post => PostView { name: post.name, role: post.role, sections: post.sections })
    http.json_of(200, CrewView { crew })
  })
}

type SectionNames = List<Name> where it.size <= 500, "must have at most 500 sections"
data Appointment is Json { role: Role, sections: SectionNames = [] }

fn appoint(
  caller: SignedIn<Text>,
  request: Request,
  id: Str,
  member: Str,
  job: Appointment,
) -> Response {
  database.write(request, caller, (state, tx) => {
    access.writer_for(state, tx, id).permit(:direct)
    account = error.found(tx.members.by_name(member))
    post = Post { name: account.name, role: job.role, sections: job.sections }
    state.set_post(id, account.id, post)
    http.empty(204)
  })
}

fn remove(caller: SignedIn<Text>, request: Request, id: Str, member: Str) -> Response {
  database.write(request, caller, (state, tx) => {
    writer = access.writer_for(state, tx, id)
    account = error.found(tx.members.by_name(member))
    writer.permit_removing(tx, account.id)
    _ = error.found(state.post(id, account.id))
    state.remove_post(id, account.id)
    http.empty(204)
  })
}
