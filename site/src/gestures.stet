// What she has begun to do to the open line, and hasn't done yet. None of it is saved.
import ./facts { Question }
import ./key { Move }

// An earlier question whose answer she's thinking of changing.
pub var reopened: Question? = none

// The move under her pointer. The plate fades whatever it would rule out.
pub var considered: Move? = none

pub fn consider(move: Move?) { @considered = move }

pub fn reopen(question: Question) {
  forget()
  @reopened = question
}

pub fn forget() {
  @reopened = none
  @considered = none
}
