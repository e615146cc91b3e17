// Who may see and do what. Queries and mutations ask these functions, and don't test the caller
// themselves.
import calls
import server/backend { User }
import server/private_rows
import ./roles { Role }
import ./state { Reply, State }

// A mutation passes `tx.role`, which is the rank that the store's rules go by.
pub fn check_director(rank: Int) {
  claim succeeds == (rank >= Role.director.rank())

  if rank < Role.director.rank() { fail calls.forbidden("Only the director can do that.") }
}

pub fn my_reply(db: State, user: User) -> Reply? {
  stored = try db.own_replies.get(user.id)
  stored.read(private_rows.read_as(user.id))
}
