// Why something that the user asked for wasn't done, in words for them.
import io

pub data Problem {
  message: Text,
  // A save failed, and the record isn't known to be as it was. A disk can report an error after the
  // new file is in place.
  may_be_kept: Bool = false,
}

pub fn Problem.of_file(action: Str, cause: io.Error) -> Problem {
  Problem { message: "{action}: {cause.unquoted()}" }
}
