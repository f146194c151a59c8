// Who may see and do what. Queries and mutations get their rows from these functions, and don't
// test the user themselves.
import server/backend { User }
import ./state { Runner, State }

// Everyone who is signed in sees the whole squad, by id.
pub fn runners(db: State, _user: User) -> List<(Text, Runner)> { db.runners.all().to_list() }
