// The routes by which an admin lets members in, and puts them out.
import error
import json { Json }
import server/http { Request, Response, Staff }
import server/members
import server/verbs { Verbs }
import ./access { Role }
import ./paging { Paging }
import ./state { database }

pub fn add_routes(edit router: http.Router<Text>) {
  router.read("GET /members", list)
  router.write("POST /members/:id/approval", approve)
  router.write("DELETE /members/:id", remove)
}

data MemberView is Json { id: Text, name: Text, role: Role }
data MemberList is Json { members: List<MemberView>, next: Text? }

fn list(_: Staff<Text>, paging: Paging) -> MemberList {
  page = database.members().list(paging.from, paging.limit)
  views = page.items.map(member => {
    MemberView { id: member.id, name: member.name, role: Role.of_rank(member.role) }
  })

  MemberList { members: views, next: page.next }
}

type Trade = customer | operator
data Approval is Json { role: Trade }

// A role is given once, so that no order or pass outlasts the role that allowed it.
fn approve(admin: Staff<Text>, request: Request, id: Str, approval: Approval) -> Response {
  role: Role = match approval.role {
    :customer => :customer
    :operator => :operator
  }

  database.write(request, admin, (_, tx) => {
    if error.found(tx.members.get(id)).role != Role.applicant.rank {
      fail error.conflict("this member already has a role", code: "already_approved")
    }

    members.set_role(edit tx, id, role.rank, members.as_staff(admin), database)
    http.empty(204)
  })
}

fn remove(admin: Staff<Text>, request: Request, id: Str) -> Response {
  database.write(request, admin, (_, tx) => {
    members.remove_account(edit tx, id, members.as_staff(admin), database)
    http.empty(204)
  })
}
