import test_tabs { css, open_tab }
import server/scenarios
import ./main { play }
import ./helpers/accounts { sign_in_by_form }
import ./helpers/form { enter, question_on }

test "the example in README.md gives the figures that it says" with scenarios, test_tabs {
  play(() => {
    tab = open_tab("/")
    sign_in_by_form(tab, "admin", "a-password")
    for control in ["Obstacles", "Start with the usual ones", "Shelters", "Add a shelter"] {
      tab.click(control)
    }

    tab.type("Name", "North")
    for control in ["Add", "New report"] { tab.click(control) }
    rows: List<(Int, List<Str>)> = [(2, ["Pets"]), (1, ["Curfew"]), (3, ["Curfew", "Stairs"])]
    for (count, ticks) in rows {
      for _ in 0..count {
        enter(tab, "North", ticks + ["File report"])
        if question_on(tab) != "" { tab.click("File anyway") }
      }
    }

    tab.click("What if")
    expect tab.texts(css(".best .score, .best .chips"))
      == ["Resolves 2 attempts", "Pets", "Resolves 4 attempts", "Curfew + Stairs"]
    tab.click("Stairs")
    expect tab.texts(css(".headline")) == ["0 of 6 attempts"]
    tab.click("Curfew")
    expect tab.texts(css(".headline")) == ["4 of 6 attempts"]
    expect tab.texts(css(".outcome dl > :nth-child(2)")) == ["Only by changes together 3 attempts"]
  })
}
