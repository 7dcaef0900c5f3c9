// How a `Rules` is kept. A project, a build and a request to apply the rules each have a copy, in
// columns of the same names.
//
// A new setting needs a field, a migration and a place in both lists here. The library has an
// insert write out its own columns, so `add_build` and `apply_rules` need it too. They fill theirs
// from `columns`, so `stet test` refuses them until they have it.
import sql
import server/db { Tx }
import server/row
import ./extraction { Rules }

pub const columns: Sql = "patterns, ignore, context_lines"

// This goes last in an update's `set`.
pub fn assignments<T: sql.Named>(rules: Rules) -> sql.Assign<T> {
  """
    patterns = {rules.patterns}::text[], ignore = {rules.ignore}::text[],
    context_lines = {rules.context_lines}
    """
}

// `one_row` is a project or a build that's known to be there.
pub fn load<T: sql.Named>(edit tx: Tx, one_row: sql.Rows<T>) -> Rules {
  row.required(tx.one<Rules>("select {columns} from {one_row}"))
}
