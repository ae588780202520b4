// Who may see what. Queries and mutations get their rows from these functions, and don't test the
// user themselves.
import server/backend { User }
import ./state { Picture, State }

// Everyone who is signed in may see the catalog.
pub fn pictures(db: State, _user: User) -> List<(Text, Picture)> { db.pictures.all().to_list() }
