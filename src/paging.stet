// What the list routes read from their query. `from` is the `next` of the page before.
import server/http

pub type PageSize = Int where 1 <= it <= 200
const usual_size = 50

// For circles and poems, whose cursors the store reads. It takes "" for the first page.
pub data Wanted is http.Query { from: Text = "", limit: PageSize = usual_size }

// For fits. This can't be a Wanted without changing a reply, since an optional is none even if it's
// sent empty twice, which a Text refuses.
pub data WantedFits is http.Query { from: Text? = none, limit: PageSize = usual_size }
