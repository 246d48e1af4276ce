// This follows "Try it" in README.md, so change the two together.
import test_tabs { css, open_tab }
import server/scenarios
import ./account { sign_in_by_form }
import ./main { play }
import ./on_page { card_title, suspects }

test "a newcomer takes one case from the sample guide to its confirmation"
    with scenarios, test_tabs {
  play(() => {
    tab = open_tab("/")
    sign_in_by_form(tab, "admin", "a-password")
    for label in ["Guides", "Add a sample guide", "Publish", "Troubleshoot"] { tab.click(label) }
    tab.click("Find the fault: Office laser printer")
    expect suspects(tab).count(it => it == "14%") == 7

    expect card_title(tab) == ["Does any paper come out when you print?"]
    on_page.answer(tab, "No")
    expect suspects(tab).count(it => it == "20%") == 5
    expect card_title(tab) == ["Is the orange warning light on?"]
    on_page.answer(tab, "Yes")
    expect suspects(tab) == ["Paper jam", "50%", "Worn pickup roller", "50%"]
    expect card_title(tab) == ["Can you see paper behind the rear door?"]
    on_page.answer(tab, "Yes")
    expect tab.is_visible("Your answers point to") and card_title(tab) == ["Paper jam"]
    tab.click("That fixed it")
    expect tab.is_visible("Fixed, to be confirmed")

    tab.click(css(`nav a[href="/desk"]`))
    tab.click(css(".row-link", text: "Admin"))
    on_page.end_case(tab, is_confirming: true)
    expect tab.is_visible("Confirmed") and card_title(tab) == ["Paper jam"]

    tab.click("Troubleshoot")
    tab.click("Find the fault: Office laser printer")
    expect suspects(tab)[..2] == ["Paper jam", "25%"]
      and suspects(tab).count(it => it == "13%") == 6
  })
}
