// The reasons for which a change is refused. A case's name is its code in the API.
import error

pub table Refusal | message: Literal {
  name_taken      | "that name is taken"
}

pub fn Refusal.error(self) -> error.Error { error.conflict("{@message}", code: "{self}") }
