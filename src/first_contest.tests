// Follows the example in README.md, step by step and in one browser. Change the two together.
import test_tabs { BrowserTab, css, open_tab }
import server/scenarios
import ./helpers { instructor, join_by_form, sign_in_by_form, vote_in }
import ./main { play }

fn sign_out(tab: BrowserTab) {
  tab.click("Account menu")
  tab.click("Sign out")
}

// The browser passes to this person, who goes to one of their screens.
fn switch_to(tab: BrowserTab, name: Str, screen: Str) {
  if tab.is_visible("Account menu") { sign_out(tab) }
  sign_in_by_form(tab, name, "a-password")
  tab.click(css("nav a", showing: screen))
}

test "README.md's first contest runs as shown" with scenarios, test_tabs {
  set_time_limit(2m)
  play(() => {
    tab = open_tab("/")
    for name in ["Ann", "Bo", "Cy", "Di", "Ed"] {
      join_by_form(tab, name)
      expect tab.is_visible("You're on the list")
      sign_out(tab)
    }

    switch_to(tab, "admin", "Class")
    tab.click("Let everyone in")
    tab.click("Let them in")

    for (name, title) in [("Ann", "Vase"), ("Bo", "Spiral")] {
      switch_to(tab, name, "My entries")
      tab.type("Title", title)
      tab.click("Register")
    }

    switch_to(tab, "admin", "Desk")
    for title in ["Vase", "Spiral"] { tab.click("Admit {title}") }

    for (name, title) in [("Cy", "Spiral"), ("Di", "Vase"), ("Ed", "Spiral")] {
      switch_to(tab, name, "Contest")
      expect tab.texts(css("#ranking h3")) == ["Vase"]
      vote_in(tab, title)
    }

    expect tab.texts(css("#latest p")) == ["Spiral beat Vase"]
    expect tab.texts(css("#ranking h3")) == ["Spiral", "Vase"]
    expect instructor().get("/ranking.csv").body.lines() == [
      "Place,Title,Maker,Email",
      `"1","Spiral","Bo","bo@example.com"`,
      `"2","Vase","Ann","ann@example.com"`,
    ]
  })
}
