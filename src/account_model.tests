// Generated runs of everything that can happen to one judge's account, against a plain model.
// Unlike the search in access.tests, this reads the mail, so it gets passwords to save.
import server/scenarios { anonymous, as_user, checkpoint, wait }
import ./account
import ./helpers/court { court }
import ./helpers/users { id_of, mailed_code, rename, signed_in }
import ./main { play }
import ./people
import ./reset
import ./roles { Role }

type Name = quinn | rex
type Password = first | second

type Step =
  | invite(Name)
  | withdraw
  | ask_for_link
  | use_link(Password)
  | set_disabled(Bool)
  | set_role(Role)
  | change_name(Name)

type Steps = List<Step> where it.size <= 8

// `password` is none until they accept.
data Account {
  id: Text,
  name: Name,
  role: Role = :judge,
  password: Password? = none,
  is_disabled: Bool = false,
  has_live_link: Bool = true,
}

const email = "quinn@example.com"

test "an account agrees with a plain model, and never changes a closed case" (steps: Steps)
    with scenarios {
  set_time_limit(2m)
  play(() => {
    var here = court(["Bo"]), since = checkpoint()
    admin = signed_in("admin")
    admin.send(Server.people.invite("quinn", email, :judge))
    var code = mailed_code("quinn", since)
    var model: Account? = Account { id: id_of(admin, "quinn"), name: :quinn }
    here.judge_ids.push(id_of(admin, "quinn"))
    case_id = here.open()
    here.wait_out(case_id)
    (closed, open_id) = (here.file(case_id), here.open())
    var locked_out = List<Text>(), seated_name = Name.quinn

    for step in steps {
      since = checkpoint()
      id = model?.id else here.judge_ids[1]
      match step {
        :invite(name) => {
          is_taken = admin.post_call(Server.people.invite(name.name, email, :judge)).status() == 200
          expect is_taken
            == (model is none
              or (model?.name == name and model?.password is none and model?.is_disabled == false))
          if is_taken {
            (code, model) =
              (mailed_code("quinn", since), Account { id: id_of(admin, "quinn"), name })
          }
        }
        :withdraw => {
          is_taken = admin.post_call(Server.people.withdraw(id)).status() == 200
          expect is_taken == (model is some(account) and account.password is none)
          if is_taken { model = none }
        }
        :ask_for_link => {
          wait(11m)  // One link is sent in any ten minutes.
          anonymous().send(Server.reset.send_link(email))
          if edit model is some(account)
              and (account.password is not none or account.has_live_link)
              and not account.is_disabled {
            (code, account.has_live_link) = (mailed_code("quinn", since), true)
          }
        }
        :use_link(password) => {
          is_taken = anonymous()
              .post_call(Server.reset.set_password(code, "my-{password.name}-password"))
              .status()
            == 200
          expect is_taken == (model?.has_live_link == true)
          if is_taken and edit model is some(account) {
            (account.password, account.has_live_link) = (password, false)
          }
        }
        :set_disabled(is_disabled) => {
          is_taken = admin.post_call(Server.people.set_disabled(id, is_disabled)).status() == 200
          expect is_taken == (model is not none)
          if edit model is some(account) {
            account.is_disabled = is_disabled
            if is_disabled { account.has_live_link = false }
          }
        }
        :set_role(role) => {
          is_taken = admin.post_call(Server.people.set_role(id, role)).status() == 200
          expect is_taken == (model is not none)
          if edit model is some(account) { account.role = role }
        }
        :change_name(name) => if edit model is some(account)
            and account.password is some(password)
            and not account.is_disabled {
          login =
            anonymous().post_call(Server.account.sign_in(email, "my-{password.name}-password"))
          rename(as_user("quinn").with_login(login), name.name)
          account.name = name
          if id == here.judge_ids[1] { seated_name = name }
        }
      }

      listed = admin.send(Server.people.list()).first_where(it => it.email == email)
      expect listed?.name == model?.name.name and listed?.role == model?.role
      expect listed?.is_disabled == model?.is_disabled
      expect here.file(case_id) == closed

      // A new invitation makes a new account, which has no seat.
      if model?.id != here.judge_ids[1] or model?.is_disabled == true {
        locked_out = [here.judge_ids[1]]
      }

      expect here.file(open_id).latest.locked_out == locked_out
      expect here.file(open_id).latest.seats[1].name.text() == seated_name.name
    }

    for password in Password.all {
      reply = anonymous().post_call(Server.account.sign_in(email, "my-{password.name}-password"))
      expect (reply.status() == 200)
        == (model?.password == password and model?.is_disabled == false)
    }
  })
}
