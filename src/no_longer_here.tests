import calls { Seen }
import test_tabs { css }
import server/scenarios
import ./account { joined }
import ./desk
import ./helpers {
  claim_for, clerk_in_april, dispose_call, hired, log_tray, release_call, skip_to, thing,
  verify_call,
}
import ./main { play }
import ./samples { black_belt, blue_passport, engraved_watch, okafors_passport, red_belt, red_hat }
import ./review

with scenarios, test_tabs

test "a clerk can tell an owner who comes too late where their passport went" {
  play(() => {
    skip_to("2027-03-02 09:00")
    cy = hired("cy", :clerk)
    tray = log_tray(cy, "10:00", [okafors_passport, thing(:phone, :purple)])
    cy.send(dispose_call(cy, tray, [1], :police, "PR-4471"))
    number = claim_for(joined("ann"), [blue_passport, thing(:phone, :purple)])

    tab = cy.open_tab("/desk/{number}")
    expect tab.is_visible("No longer here")
    expect tab.texts(css(".gone :is(strong, small, a, .badge)")) == [
      "Blue ID or passport",
      "R. Okafor",
      "Tray 1",
      "Police",
      "Reference: PR-4471",
      "Mar 2, 2027, 9:00 AM, by cy",
    ]

    cy.send(Server.desk.close(number, Seen.of(:searching)))
    tab.reload()
    expect not tab.is_visible("No longer here")
  })
}

test "it goes by the kinds that are still missing, and by when each tray was found" {
  play(() => {
    cy = clerk_in_april()
    for found in ["11:11", "11:10", "09:50", "09:49", "09:50"] {
      tray = log_tray(cy, found, [red_hat, red_belt, engraved_watch, black_belt])
      cy.send(dispose_call(cy, tray, [1, 2, 3], :destroyed))
    }

    (tray, number) = (
      log_tray(cy, "10:00", [engraved_watch]),
      claim_for(joined("ann"), [engraved_watch, black_belt]),
    )
    cy.send(verify_call(cy, number, tray, 1))
    listed = cy.send(Server.review.one(number, 0)).no_longer_here
    expect listed.map(it => (it.tray_number, it.object.id))
      == [(3, 2), (3, 3), (5, 2), (5, 3), (2, 2), (2, 3)]

    cy.send(release_call(cy, number, tray, [(1, 1)]))
    expect cy.open_tab("/desk/{number}").texts(css(".gone :is(strong, a)"))
      == ["Red belt", "Tray 3", "Red belt", "Tray 5", "Red belt", "Tray 2"]
  })
}
