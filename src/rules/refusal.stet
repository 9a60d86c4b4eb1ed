// The reasons for which a change is refused. A case's name is its code in the API.
import error

pub table Refusal  | message: Literal {
  name_taken       | "that name is taken"
  container_open   | "the container is open"
  container_sealed | "the container is sealed, and ashore"
  container_aboard | "the container is on the boat"
  container_sailed | "the container has sailed"
}

pub fn Refusal.error(self) -> error.Error { error.conflict("{@message}", code: "{self}") }
