// What if.
import calls { Edit }
import test_tabs { css }
import server/scenarios { TestClient }
import ../share/obstacle { Wording }
import ./main { play }
import ./obstacles
import ./shelters
import ./helpers/accounts { invited }
import ./helpers/filing { file_report, file_several, report_of }
import ./helpers/networks {
  busy_network, coordinator_with_list, network_of_shelters, north, usual_network,
}
import ./helpers/readings { bar_in, unshared_on }

with scenarios

test "a manager ticks obstacles, and sees what they'd have resolved" with test_tabs {
  play(() => {
    tab = busy_network().1.open_tab("/what-if")
    expect tab.texts(css(".tile b")) == ["Pets", "Curfew", "Stairs"]
    expect tab.texts(css(".headline")) == ["0 of 14 attempts"]
    expect tab.texts(css(".tile small"))
      == ["Would resolve 4 attempts", "Would resolve 1 attempt", "No help without other changes"]

    tab.click("Stairs")
    expect tab.texts(css(".headline")) == ["0 of 14 attempts"]
    tab.click("Curfew")
    expect tab.texts(css(".headline")) == ["6 of 14 attempts"]
    expect tab.is_visible("would have been resolved (43%)")
    expect tab.texts(css(".outcome dd")) == ["1 attempt", "5 attempts", "4 attempts", "4 attempts"]
    expect bar_in(tab, ".outcome") == [
      "tone-alone width: 7.1%;",
      "tone-together width: 35.7%;",
      "tone-blocked width: 28.6%;",
      "tone-rest width: 28.6%;",
    ]
    expect tab.texts(css(".tile small")) == [
      "Would resolve another 6 attempts",
      "Needed to resolve 6 attempts",
      "Needed to resolve 5 attempts",
    ]

    // The two that met something else stay blocked, even with every box ticked.
    tab.click("Pets")
    expect tab.texts(css(".outcome dd")) == ["5 attempts", "7 attempts", "2 attempts", "0 attempts"]
    tab.click("Curfew")
    expect tab.texts(css(".headline")) == ["4 of 14 attempts"]
    tab.resize(390, 800)
    expect tab.texts(css(".running-total")) == ["4 of 14 attempts resolved"]
    tab.click("Clear")
    expect tab.texts(css(".headline")) == ["0 of 14 attempts"] and not tab.is_checked("Pets")
  })
}

test "a plan is kept in the address, which can't remove what isn't on the list" with test_tabs {
  play(() => {
    tab = busy_network().1.open_tab("/what-if")
    for control in ["Curfew", "Pets", "3 months"] { tab.click(control) }
    tab.reload()
    expect tab.is_checked("Pets") and tab.texts(css(".headline")) == ["3 of 10 attempts"]
    tab.visit("/what-if?without=0.3.99.x")
    expect tab.is_checked("Stairs") and tab.texts(css(".headline")) == ["0 of 14 attempts"]
  })
}

test "a retired obstacle can be ticked only if an attempt met it" with test_tabs {
  play(() => {
    (admin, mo) = busy_network()
    for name in ["ID required", "Transport"] { admin.send(Server.obstacles.add(Wording { name })) }
    for id in [1, 4] { admin.send(Server.obstacles.set_retired(id, true)) }
    tab = mo.open_tab("/what-if")
    expect tab.texts(css(".tile b")) == ["Pets", "Curfew", "Stairs", "Transport"]
    expect tab.texts(css(".tile small"))[3] == "No attempt met this"
  })
}

test "a phone's floating total says which totals it covers, and fits with the widest name"
    with test_tabs {
  play(() => {
    (admin, (mo, _)) = (network_of_shelters(), invited("mo", :manager, shelter: north))
    widest = "W".repeat(100)
    _ = admin.send(Server.shelters.rename(north, Edit.of("North", widest)))
    tab = mo.open_tab("/what-if?without=1")
    tab.resize(360, 800)
    expect tab.texts(css(".running-total")) == ["{widest} 3 of 4 attempts resolved"]
    pill = tab.bounding_box(css(".running-total"))
    expect pill.x >= 0 and pill.x + pill.width <= 360 and pill.height < 80

    tab.type("Totals for", "Whole network")
    expect tab.texts(css(".running-total")) == ["Whole network 3 of 9 attempts resolved"]
  })
}

// ## The suggestions

test "the best single change and the best pair are shown, and can be tried" with test_tabs {
  play(() => {
    tab = busy_network().1.open_tab("/what-if")
    expect tab.texts(css(".best .score")) == ["Resolves 4 attempts", "Resolves 7 attempts"]
    expect tab.texts(css(".best .chips")) == ["Pets", "Pets + Curfew"]
    tab.click("Stairs")
    tab.click(css(".best-pair button"))
    expect tab.texts(css(".headline")) == ["7 of 14 attempts"] and not tab.is_checked("Stairs")

    tab.click("3 months")
    expect tab.texts(css(".best .score")) == ["Resolves 1 attempt", "Resolves 6 attempts"]
    expect tab.texts(css(".best .chips")) == ["Curfew", "Curfew + Stairs"]
  })
}

test "the pairs that need each other are listed by what they gain" with test_tabs {
  play(() => {
    tab = busy_network().1.open_tab("/what-if")
    expect tab.texts(css(".partnerships .chips")) == ["Curfew + Stairs", "Pets + Curfew"]
    expect tab.texts(css(".partnerships .count"))
      == ["5 attempts only by both 6 attempts in all", "2 attempts only by both 7 attempts in all"]
    expect bar_in(tab, ".partnerships li:nth-child(1)")
      == ["tone-together width: 71.4%;", "tone-alone width: 14.3%;"]
    tab.click("Try Curfew and Stairs")
    expect tab.texts(css(".headline")) == ["6 of 14 attempts"]
  })
}

test "the first six pairs that need each other are listed, from each reader's own totals"
    with test_tabs {
  play(() => {
    (admin, ann, nora) = usual_network()
    for id in 2..=8 {
      _ = file_several(ann, 9 - id, report_of([1, id], shelter: north))
    }

    others = ["Curfew", "Stairs", "Couples separated", "ID required", "Sobriety rule", "Belongings"]
    readers: List<(TestClient, List<Int>)> = [
      (copy admin, [7, 6, 5, 4, 3, 2]),
      (nora, [7, 6, 5, 2]),
    ]
    for (reader, gains) in readers {
      tab = reader.open_tab("/what-if")
      expect tab.texts(css(".partnerships .chips")) == others[..gains.size].map(it => "Pets + {it}")
      expect tab.texts(css(".partnerships .count"))
        == gains.map(it => "{it} attempts only by both {it} attempts in all")
      expect tab.is_visible("No single change would have resolved any attempt.")
      expect tab.texts(css(".best .score, .best .chips"))
        == ["Resolves 7 attempts", "Pets + Curfew"]
      expect tab.count(css(".unshared")) == 0
    }

    expect unshared_on(admin.open_tab("/overview"))
      == "Workers and managers don't yet see 8 new attempts."
  })
}

test "a change that doesn't help isn't recommended, and a tie is shown" with test_tabs {
  play(() => {
    admin = coordinator_with_list()
    _ = file_report(admin, report_of([1, 2, 3]))
    tab = admin.open_tab("/what-if")
    expect tab.is_visible("No single change would have resolved any attempt.")
    expect tab.is_visible("No pair of changes would have resolved any attempt.")
    expect tab.is_visible("No two changes would do more together than apart.")

    _ = file_report(admin, report_of([1]))
    tab.reload()
    expect tab.is_visible("No pair would have done better than the best single change.")

    _ = file_report(admin, report_of([3]))
    tab.reload()
    expect tab.texts(css(".best .score"))
      == ["Resolves 1 attempt, in a tie of 2", "Resolves 2 attempts"]
    expect tab.texts(css(".best .chips")) == ["Pets", "Stairs", "Pets + Stairs"]
  })
}

test "a large tie shows its first three options, and says how many there are" with test_tabs {
  play(() => {
    admin = coordinator_with_list()
    admin.send(Server.obstacles.add(Wording { name: "Transport" }))
    for id in 1..=4 { _ = file_report(admin, report_of([id])) }
    tab = admin.open_tab("/what-if")
    expect tab.texts(css(".best .score"))
      == ["Resolves 1 attempt, in a tie of 4", "Resolves 2 attempts, in a tie of 6"]
    expect tab.texts(css(".best-single .chips")) == ["Pets", "Curfew", "Stairs"]
    expect tab.texts(css(".best-pair .chips"))
      == ["Pets + Curfew", "Pets + Stairs", "Pets + Transport"]
  })
}
