// How lists are sent: `?from=CURSOR&limit=N` asks for a page, whose `next` is the following cursor.
import server/http

pub type PageSize = Int where 1 <= it <= 200
pub data Wanted { from: Text = "", limit: PageSize = 100 }
pub Wanted is http.Query
