// The query for a list that's sent in pages. A reply's `next` is the cursor for the next page.
import server/http

pub type PageSize = Int where 1 <= it <= 1_000

pub const default_page_size = 100

pub data PageQuery { cursor: Text = "", limit: PageSize = default_page_size }
pub PageQuery is http.Query
