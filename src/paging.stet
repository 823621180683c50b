// The query that every list takes.
import server/http

type PageSize = Int where 1 <= it <= 200

// `from` is the previous page's `next`.
pub data Paging { from: Text = "", limit: PageSize = 50 }
pub Paging is http.Query
