// The ways in which two sets of open hours combine.

pub type Operation = union | intersection | difference

pub fn Operation.is_open(self, first: Bool, second: Bool) -> Bool {
  match self {
    :union => first or second
    :intersection => first and second
    :difference => first and not second
  }
}
