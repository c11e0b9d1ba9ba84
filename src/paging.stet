// How a caller asks for part of a long list.
import server/http

pub type PageSize = Int where 1 <= it <= 200

// `from` is the last page's `next`, or empty for the first page.
pub data WantedPage is http.Query { from: Text = "", limit: PageSize = 50 }
