import tasks
import test_tabs { css, open_tab }
import server/scenarios { Reply, anonymous, becomes_true, checkpoint, wait }
import ./classroom { class_of }
import ./helpers { address_of, as_listed, id_of, instructor, joined, mailed_code, sign_in_by_form }
import ./main { play }
import ./people

fn post_join(name: Str, code: Text?) -> Reply {
  anonymous().post_call(Server.account.join(name, address_of(name), "a-password", code))
}

test "signing in takes the right password, which its owner can change" with scenarios, test_tabs {
  play(() => {
    (_, tab) = (joined("Ann"), open_tab("/"))
    sign_in_by_form(tab, "Ann", "a-wrong-one")
    expect tab.is_visible("Those details don't match an account.")
    sign_in_by_form(tab, "Ann", "a-password")
    tab.visit("/account")
    tab.type("Current password", "a-password")
    tab.type("New password", "another-password")
    tab.click("Change password")
    expect tab.is_visible("Your password has been changed.")
  })
}

test "nobody joins without the code that was mailed to their address" with scenarios {
  play(() => {
    since = checkpoint()
    _ = post_join("Ann", none)
    code = if anyone_may_join { mailed_code("Ann", since) } else { "" }
    refusal = if anyone_may_join { "That code is wrong" } else { "You need an invitation" }
    expect post_join("Bo", code).contains(refusal)
    expect anonymous().send(Server.account.sign_in("bo@example.com", "a-password")) fails _
  })
}

test "someone changes their name, and signs out" with scenarios, test_tabs {
  play(() => {
    tab = joined("Ann").open_tab("/account")
    tab.type("Name, as the class sees it", "Ann Ames")
    tab.click("Change name")
    expect tab.has_text("Account menu", "Ann Ames")
    tab.click("Account menu")
    tab.click("Sign out")
    expect tab.is_visible("Welcome back")
  })
}

test "a session that ends hides the screen, and signing in there brings back what was typed"
    with scenarios, test_tabs {
  play(() => {
    class = class_of(["Ann"])
    tab = class.phone("Ann", "/my-entries")
    tab.type("Title", "Vase")
    class.set_disabled("Ann", true)
    expect becomes_true(15s, () => tab.is_visible("Your session has ended."))
    expect tab.count(css(".signed-out main")) == 1 and tab.title() == "Sign in again"

    // Only a real browser applies the style that hides it.
    tab.resize(390, 800)
    expect not tab.is_visible("Register")

    class.set_disabled("Ann", false)
    sign_in_by_form(tab, "Ann", "a-password")
    expect tab.value("Title") == "Vase"
    tab.click("Register")
    expect class.teacher.open_tab("/desk").texts(css("#to-admit h3")) == ["Vase"]
  })
}

test "a student can't change their own name, though they could while they waited" with scenarios {
  play(() => {
    (teacher, ann) = (instructor(), joined("An"))
    expect ann.send(Server.account.rename(Edit.of("An", "Ann"))) == "Ann"
    _ = teacher.send(Server.people.let_in(as_listed(teacher, id_of(teacher, "An"))))
    expect ann.send(Server.account.rename(Edit.of("Ann", "Bo"))) fails e and e.kind is :forbidden
    expect ann.send(Server.account.me()).name == "Ann"
    expect teacher.send(Server.account.rename(Edit.of("Instructor", "Ann"))) == "Ann"
  })
}

test "a change of name that's held back until they've been let in is refused" with scenarios {
  play(() => {
    (teacher, ann) = (instructor(), joined("Ann"))
    renaming = ann.with_slow_body(5s).new_call(Server.account.rename(Edit.of("Ann", "Bo")))
    letting_in = teacher.new_call(Server.people.let_in(as_listed(teacher, id_of(teacher, "Ann"))))
    statuses = tasks.map_index(2, i => {
      wait(1s * i)
      [copy renaming, copy letting_in][i].send().status()
    })

    expect statuses == [403, 200] and ann.send(Server.account.me()).name == "Ann"
  })
}

test "a stranger who has only signed up can't make the server save without limit" with scenarios {
  play(() => {
    (mal, ann, began) = (joined("Mal"), joined("Ann"), Clock.now())
    renaming = Server.account.rename(Edit.of("Mal", "Mal"))
    statuses = List.filled_by(600, _ => mal.post_call(renaming).status())
    seconds = (Clock.now() - began).ms().ceil_div(1000)
    expect Set.of(statuses).size == 2 and statuses.has(429)
    expect 250 <= statuses.count(status => status == 200) <= 250 + 50 * seconds

    // Nobody else is held up.
    expect ann.send(Server.account.rename(Edit.of("Ann", "Ann Ames"))) == "Ann Ames"
  })
}
