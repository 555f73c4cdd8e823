// The steps under "Your first case" in README.md, taken in one browser. Change the two together.
import test_tabs { BrowserTab, css, open_tab }
import server/scenarios { checkpoint }
import ./helpers/screens { decision_on, enter_name }
import ./helpers/users { mailed_code, sign_in_by_form }
import ./main { play }

with scenarios, test_tabs

const title = "Marsh v. Tern Ferries"

fn open_case_as(tab: BrowserTab, name: Str) {
  tab.click("Docket")
  tab.click("Sign out")
  sign_in_by_form(tab, name, "a-password")
  tab.click(css("tbody a", text: title))
}

fn seal_as(tab: BrowserTab, name: Str, answers: [Str], amount: Str? = none) {
  open_case_as(tab, name)
  for at, answer in answers { tab.click("{answer} to question {at + 1}") }
  if amount is some(owed) { tab.type("Amount owed", owed) }
  tab.click("Seal my vote")
}

fn close_as_clerk(tab: BrowserTab) {
  open_case_as(tab, "admin")
  tab.click("Close voting now")
  tab.click("Close and unseal")
}

test "a new clerk takes a case from an empty server to a judgment" {
  set_time_limit(3m)
  play(() => {
    (tab, since) = (open_tab("/"), checkpoint())
    sign_in_by_form(tab, "admin", "a-password")
    tab.click("Your account")
    enter_name(tab, "Ann")

    judges: [Str] = ["Bo", "Cy", "Di"]
    tab.click("People")
    for name in judges {
      tab.type("Their name", name)
      tab.type("Their email", "{name.lower_ascii()}@example.com")
      tab.click("Invite")
    }

    for name in judges {
      tab.visit("/reset#{mailed_code(name, since)}")
      tab.type("Password", "a-password")
      tab.click("Set password")
    }

    tab.click("Sign in with it")
    sign_in_by_form(tab, "admin", "a-password")
    tab.click("Set out a case")
    tab.click(title)
    for name in judges {
      tab.type("Judges", name)
      tab.click(css("[role=option]"))
    }

    tab.click("Save draft")
    tab.click("Open voting")

    seal_as(tab, "bo", ["Yes", "Yes"], "900")
    seal_as(tab, "cy", ["Yes", "No"])
    seal_as(tab, "di", ["No", "Yes"])
    close_as_clerk(tab)
    expect tab.is_visible("The two counts clash") and decision_on(tab)[0] == "Needs a second vote"

    tab.click("Open a second vote")
    seal_as(tab, "bo", ["Yes", "Yes"], "900")
    seal_as(tab, "cy", ["Yes", "Yes"], "500")
    seal_as(tab, "di", ["No", "Yes"])
    close_as_clerk(tab)
    expect decision_on(tab)[0] == "Judgment: the appeal is allowed" and tab.is_visible("Clerk: Ann")
    expect decision_on(tab)[4..] == ["Di would have dismissed the appeal.", "The award is $500."]
  })
}
