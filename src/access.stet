// Who may do what. Handlers look inside a house only through these functions.

// Members start as owners. Each role includes the ones before it.
pub table Role | rank: Int {
  owner        | 0
  caretaker    | 1
  registrar    | 2
}
