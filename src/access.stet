// Who may do what. A handler says who may call it by the type of its first parameter.
import error
import json { Json }
import server/http { SignedIn }
import server/verbs { NoDatabase }

// A member's rank is what the library stores, so it mustn't change. Roles don't include each other:
// an operator can't order, and an admin can neither order nor claim work.
pub table Role | rank: Int {
  applicant    | 0
  customer     | 1
  operator     | 2
  admin        | 3
}

pub Role is Json

pub fn Role.of_rank(rank: Int) -> Role {
  Role.all.first_where(role => role.rank == rank) else panic("only these ranks are ever given")
}

pub check Customer { pub member: SignedIn<Text> }

pub Customer is verbs.Caller<Text> {
  checks = ["customer"]

  fn admit(take by: SignedIn<Text>, _given: (), edit _tx: NoDatabase) -> Customer {
    if by.role != Role.customer.rank { fail error.forbidden("only a customer may do this") }
    Customer { member: by }
  }
}

pub check Operator { pub member: SignedIn<Text> }

pub Operator is verbs.Caller<Text> {
  checks = ["operator"]

  fn admit(take by: SignedIn<Text>, _given: (), edit _tx: NoDatabase) -> Operator {
    if by.role != Role.operator.rank { fail error.forbidden("only an operator may do this") }
    Operator { member: by }
  }
}
