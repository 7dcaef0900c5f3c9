// Projects, each of which has its own members, CI keys and builds.
import json { Json }
import sql { Row }
import server/db { Tx }
import server/http { Created, SignedIn }
import server/row
import server/verbs { Verbs }
import ./access

pub fn add_routes(edit router: http.Router<Text>) { router.change("POST /projects", add_project) }

type Name = Text where 1 <= it.char_count() <= 100

data NewProject is Json { name: Name }
data Project is Json, Row { id: Text, name: Text }

fn add_project(caller: SignedIn<Text>, edit tx: Tx, new: NewProject) -> Created<Project> {
  project = access.new_project(edit tx, caller)
  Created(
    row.required(
      tx.execute_one<Project>("insert into {project} (name) values ({new.name}) returning *")
    )
  )
}
