// What every list route reads from its query.
import server/http

pub type PageSize = Int where 1 <= it <= 200

// `from` is the `next` of the page before, and is empty for the first page.
pub data Wanted is http.Query { from: Text = "", limit: PageSize = 50 }
