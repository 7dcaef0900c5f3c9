// Engineers' accounts and sessions. Nobody signs up by themselves: an admin adds each account.
import json { Json }
import server/account { Password }
import server/db { Tx }
import server/http { Anyone, Created, NoLimit, Request, SignedIn, Staff }
import server/members
import server/verbs { Verbs }
import ./database

pub fn add_routes(edit router: http.Router<Text>) {
  router.with(members.slow, group => {
    group.write("POST /login", log_in)
    group.write("POST /password", change_password)
    group.write("POST /accounts", add_account)
  })

  router.write("POST /logout", log_out)
  router.change("POST /accounts/:id/disable", disable_account)
}

// The library limits guesses by itself.
fn log_in(_: Anyone<NoLimit>, request: Request) -> http.Response {
  members.log_in_by_name(request, database.accounts)
}

fn log_out(caller: SignedIn<Text>, request: Request) -> http.Response {
  members.log_out(request, caller, database.accounts)
}

data NewPassword is Json { password: Password, new_password: Password }

// This ends all of the caller's sessions, and replies with a new one.
fn change_password(caller: SignedIn<Text>, request: Request, form: NewPassword) -> http.Response {
  members.new_password(
    request,
    caller,
    form.password,
    form.new_password,
    database.accounts,
    (_, member) => member.to_response(),
  )
}

data NewAccount is Json { name: Text, password: Password }

fn add_account(_: Staff<Text>, request: Request, new: NewAccount) -> http.Response {
  login = members.Login(new.name, new.password)
  members.sign_up(
    request,
    login,
    database.accounts,
    (_, member) => member.to_member().to_response(201),
  )
}

fn disable_account(admin: Staff<Text>, edit tx: Tx, id: Str) {
  members.disable(edit tx, id, members.as_staff(admin), database.accounts)
}
