// The query of a list that has no filter. `from` is the `next` of the page before.
import server/http

pub data Cursor is http.Query { from: Text = "" }
