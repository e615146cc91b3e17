// Who may see and do what. Queries and mutations ask these functions, and don't test the caller
// themselves.
import calls
import ./roles { Role }

// A mutation passes `tx.role`, which is the rank that the store's rules go by.
pub fn check_director(rank: Int) {
  claim succeeds == (rank >= Role.director.rank())

  if rank < Role.director.rank() { fail calls.forbidden("Only the director can do that.") }
}
