// Why the rules of a tour refuse a change.
import ./crossings { DeclarationId }
import ./customs_list { Number }
import ./names { Name }
import ./problem { Problem }

pub type Refusal =
  | same_country
  | nothing_declared
  | not_listed(Number)
  | elsewhere(Number, Name)
  | in_two_vehicles(Number)
  | already_void(DeclarationId)
  | declared_later(DeclarationId)
  | in_force(DeclarationId)
  | replaced(DeclarationId)
  | totals_too_large

pub fn Refusal.message(self) -> Text {
  match self {
    :same_country => "A crossing has to be between two countries."
    :nothing_declared => "Nothing is loaded."
    :not_listed(number) => "Item {number} isn't on the customs list."
    :elsewhere(number, country) =>
      "Item {number} can't leave from here: it was last recorded in {country}."
    :in_two_vehicles(number) => "Item {number} is in two vehicles."
    :already_void(id) => "Declaration {id.number()} is already void."
    :declared_later(id) => "Void {id.number()} first: it's later, and has some of the same items."
    :in_force(id) => "Declaration {id.number()} is in force. Only a void one can be issued again."
    :replaced(id) => "Declaration {id.number()} has already been replaced."
    :totals_too_large => "That would make the list's totals too large."
  }
}

pub fn Refusal.problem(self) -> Problem { Problem { message: @message() } }
