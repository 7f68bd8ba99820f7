import test_tabs { css, open_tab }
import server/scenarios
import ./helpers { member, menu_item, open_bar, sign_in_by_form, signed_in }
import ./main { play }

test "a new bar has no menu, and a sign-out clears every tab" with scenarios, test_tabs {
  play(() => {
    (_, tab) = (member("ann"), open_tab("/"))
    sign_in_by_form(tab, "ann", "a-password")
    expect tab.is_visible("There's nothing on the menu yet.")
    open_tab("/").click("Sign out")
    expect tab.is_visible("Sign in") and not tab.is_visible("What'll it be?")
  })
}

test "staff add, edit, sell out and remove a drink" with scenarios, test_tabs {
  play(() => {
    admin = signed_in("admin")
    tab = admin.open_tab("/menu")
    tab.type("New drink", "Chai")
    tab.type("Minutes to make", "4")
    tab.click("Add to the menu")
    expect tab.texts(css("tbody :is(th, td)"))[..2] == ["Chai", "4"]

    tab.click("Chai is sold out")
    tab.click("Edit Chai")
    tab.type("Name", "Masala chai")
    tab.type("Minutes it takes", "6")
    tab.click("Save")
    expect tab.texts(css("tbody :is(th, td)"))[..2] == ["Masala chai", "6"]
    expect menu_item(admin, "Masala chai").is_sold_out

    tab.click("Remove Masala chai")
    tab.click("Remove")
    expect tab.is_visible("Start with the usual drinks")
  })
}

test "a mistake in a new drink is explained" with scenarios, test_tabs {
  play(() => {
    tab = signed_in("admin").open_tab("/menu")
    tab.click("Start with the usual drinks")
    tab.type("New drink", " LATTE")
    tab.type("Minutes to make", "0")
    tab.click("Add to the menu")
    expect tab.is_visible("Enter from 1 to 30 minutes.")
    tab.type("Minutes to make", "2")
    tab.click("Add to the menu")
    expect tab.is_visible("That's already on the menu.")
  })
}

test "a drink can't be renamed to another's name" with scenarios {
  play(() => {
    admin = open_bar()
    renaming = Edit.of(Details { name: "Tea", minutes: 2 }, Details { name: "latte", minutes: 2 })
    expect admin.send(Server.menu.update(menu_item(admin, "Tea").id, renaming)) fails e
      and e.message == "That's already on the menu."
  })
}

test "a screen that's out of date can't undo a colleague's change to the menu" with scenarios {
  play(() => {
    admin = open_bar()
    (tea, as_seen) = (menu_item(admin, "Tea"), Details { name: "Tea", minutes: 2 })
    _ = admin.send(Server.menu.update(tea.id, Edit.of(as_seen, Details { ..as_seen, minutes: 5 })))

    late_edit = Server.menu.update(tea.id, Edit.of(as_seen, Details { ..as_seen, minutes: 1 }))
    expect admin.send(late_edit) fails _
    expect admin.send(Server.menu.remove(Seen.of(tea))) fails e and e.code == "changed_elsewhere"
    expect admin.send(Server.menu.add_usual_drinks()) fails e and e.kind is :invalid
    expect menu_item(admin, "Tea").minutes == 5
  })
}

test "a customer can't change the menu" with scenarios, test_tabs {
  play(() => {
    (tea, ann) = (menu_item(open_bar(), "Tea"), member("ann"))
    expect ann.open_tab("/menu").is_visible("This screen is for the bar's staff.")
    expect ann.send(Server.menu.set_sold_out(tea.id, true)) fails e and e.kind is :forbidden
  })
}
