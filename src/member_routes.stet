// The routes for members.
import json { Json }
import server/http { Created, Reply, Request, Response, Staff }
import server/verbs { Verbs }
import ./seats { Member, Name }
import ./state { database }

pub fn add_routes(edit router: http.Router<Text>) { router.write("POST /members", add) }

data MemberInput is Json { name: Name }
data MemberView is Json { id: Text, name: Text }

fn view(id: Str, member: Member) -> MemberView { MemberView { id, name: member.name } }

fn add(clerk: Staff<Text>, request: Request, input: MemberInput) -> Response {
  database.write(request, clerk, (state, tx) => {
    id = tx.new_id()
    member = Member { name: input.name }
    state.members.insert(id, member)
    Created(view(id, member)).respond()
  })
}
