// Who is calling, and which rows they may reach. A statement takes each table from one of these
// functions, and the library adds the project's condition, so a handler can't forget it.

import sql
import server/auth
import server/db { Tx }
import server/http { SignedIn }
import server/members_sql
import server/owned
import server/tables
import ./database

pub fn sign_in(request: http.SignInRequest) -> auth.SignIn<Text> {
  members_sql.identify_caller(request, database.accounts)
}

// ## Tables
// Each project is a tenant, and owns its rows.

pub type Projects {}

Projects is tables.OfTenant {
  name = "project"
  tenant_column = "id"
}

// Makes the caller the owner of a new project, and returns the place for its row.
pub fn new_project(edit tx: Tx, caller: SignedIn<Text>) -> sql.Writable<Projects> {
  Projects.writable(owned.create_tenant(edit tx, caller.owner(), "owner"))
}
