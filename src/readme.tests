// Follows the steps under "Try it" in README.md, which have to give its figures on any day.
import test_tabs { BrowserTab, css, open_tab }
import server/scenarios { checkpoint, day, move_clock, wait }
import ./helpers/tabs { rows_of, sign_in_by_form }
import ./helpers/users { mailed_code }
import ./main { play }

with scenarios, test_tabs

// Returns Ann's own window, where she has signed in.
fn invite_ann(office: BrowserTab) -> BrowserTab {
  since = checkpoint()
  office.click("Mine")
  office.click("People")
  office.type("Their name", "Ann")
  office.type("Their email", "ann@example.com")
  office.click("Invite")

  tab = open_tab("/reset#{mailed_code("ann", since)}", browser: "private")
  tab.type("Password", "a-password")
  tab.click("Set password")
  tab.click("Sign in with it")
  sign_in_by_form(tab, "ann", "a-password")
  tab
}

fn add_departments(office: BrowserTab) {
  office.click("Mine")
  office.click("Add a department")
  office.type("Name", "Mill")
  office.type("Heads", "ann")
  office.click(css("[role=option]", text: "ann@example.com · Ann"))
  office.click("Add")
  office.click("Add a department")
  office.type("Name", "Camp")
  office.click("Add")
}

fn add_diesel(office: BrowserTab) {
  office.click("This week")
  office.click("Add a supply")
  for (label, text) in [
    ("Name", "Diesel"), ("Counted in", "drums"), ("In stock now", "1000"),
    ("Mill, essential", "10"), ("Mill, normal", "50"),
    ("Camp, essential", "60"), ("Camp, normal", "80"),
  ] {
    office.type(label, text)
  }

  office.click("Add the supply")
}

test "the README's example gives its figures on each day of the week" {
  set_time_limit(3m)
  days_after_monday = each(0..7)
  play(() => {
    move_clock(day * days_after_monday)
    office = open_tab("/")
    sign_in_by_form(office, "admin", "a-password")
    tab = invite_ann(office)
    add_departments(office)

    office.click("Ship")
    office.type("Expected date", "2027-05-10")
    office.click("Set the date")
    expect office.is_visible("10 weeks to cover, counting this one")
    add_diesel(office)
    expect office.texts(css("td.key-figure")) == ["30", "70"]

    wait(2s)
    expect tab.texts(css(".left")) == ["30 drums left"]
    tab.type("How much Diesel for Mill", "12")
    tab.click("Draw Diesel for Mill")
    expect tab.texts(css(".left")) == ["18 drums left"]
    expect tab.texts(css(".supplies .amount")) == ["988 drums"]

    office.click("Ship")
    office.type("Expected date", "2027-06-21")
    expect rows_of(office, ".preview", 4)
      == ["Diesel (drums) | Needs a flight | 100 → 62 | 0 → 122, needed by Sunday 6 Jun"]
    office.click("Set the date")
    office.click("Sheet")
    expect office.texts(css(".ration-sheet strong")) == ["9", "53", "62"]
    expect office.texts(css(".fly-in .lack")) == ["Diesel: 122 drums, needed by Sunday 6 Jun"]
    wait(2s)
    expect tab.texts(css(".left")) == ["0 drums left"]
  })
}
