// The example in README.md, step by step. Change the two together.
import test_tabs { css, role, wait }
import server/scenarios { move_clock }
import ./account { signed_in }
import ./main { play }

test "the README's example shows what it says, whatever the day" with scenarios, test_tabs {
  play(() => {
    move_clock(24h * each(0, 200, 3650))
    tab = signed_in("admin").open_tab("/")
    tab.click("Sittings")
    tab.click("Add a sitting")
    tab.type(role(:field, "Exam"), "JLPT")
    tab.type("Level it certifies", "n3")
    tab.type(role(:field, "Place"), "Manila")
    tab.type("Last day to register", "2099-03-10")
    tab.type(role(:field, "Exam day"), "2099-07-05")
    tab.type("Results day", "2099-08-25")
    tab.click("Add")
    expect tab.texts(css("td:nth-child(6)")) == ["Open"]

    tab.click("Employers")
    tab.click("Add an employer")
    tab.type("Name", "Sakura Hospital")
    tab.type(role(:field, "City"), "Osaka")
    tab.click("Add")

    tab.click("People")
    tab.click("Invite someone")
    tab.type("Their name", "Ana Reyes")
    tab.type("Their email", "ana@example.com")
    tab.click("Invite")

    tab.click("Offers")
    tab.click("Add an offer")
    tab.type(role(:field, "Nurse"), "Ana")
    tab.click(role(:option, "Ana Reyes (ana@example.com)"))
    tab.type(role(:field, "Employer"), "Sakura")
    tab.click(role(:option, "Sakura Hospital, Osaka"))
    tab.type("Position", "Ward nurse")
    tab.type("Level needed", "n3")
    tab.type("Result needed by", "2099-07-31")
    tab.click("Add")
    expect tab.texts(css(".count, .advice")) == [
      "0 chances left",
      "No sitting is left in time. Moving the deadline to Aug 25, 2099 would bring in JLPT N3, so register for that by Mar 10, 2099.",
    ]

    tab.click(css("[href='/more-time']"))
    expect tab.texts(css("main :is(h2, h3, .who a, .suggestion p)"))
      == ["Ask now", "Sakura Hospital", "Ana Reyes", "Ask for Aug 25, 2099"]
    tab.click("Draft a letter to Sakura Hospital")
    expect tab.has_text(css(".letter"), "Requested deadline: August 25, 2099")
    tab.click("Close")

    tab.click("Mark Ana Reyes's offer from Sakura Hospital as asked")
    tab.click(css("dialog .primary"))
    tab.click("Enter the answer on Ana Reyes's offer from Sakura Hospital")
    tab.click("Save")
    wait(3s)
    expect tab.texts(css("main h2")) == ["One chance left"]
    tab.click("Ana Reyes")
    expect tab.texts(css(".count")) == ["1 chance left"]
  })
}
