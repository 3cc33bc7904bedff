// Why something that the user asked for wasn't done, in words for them.
import io

pub data Problem { message: Text }

pub fn Problem.of_file(action: Str, cause: io.Error) -> Problem {
  Problem { message: "{action}: {cause.unquoted()}" }
}
