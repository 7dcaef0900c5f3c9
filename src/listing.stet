// What the lists of excerpts and of fingerprints have in common.
import filters
import server/db_query
import server/http

// A full page of long lines is tens of megabytes, and a search may read all of a project's lines.
pub const options = http.Options { time_limit: 2m, cpu: 5s, memory: 512 << 20 }

// An engineer's own condition and order, as in ?filter=error_count > 5&sort=-error_count.
pub data Selection is http.Query { filter: Text? = none, sort: Text? = none }

// Fails with 400 if the filter or the order is malformed, or names a field that the table lacks.
pub fn Selection.query(self, usual_sort: Str, table: db_query.Table) -> db_query.Query {
  filter = if @filter is some(text) { filters.parse(text) } else { filters.everything() }
  sort = filters.parse_sort(@sort else usual_sort)
  db_query.build("rows", filter, sort, _ => copy table)
}
