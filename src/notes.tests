// Notes that are too long, from the field to the order.
import test_tabs { BrowserTab, css }
import server/scenarios { TestClient }
import ./helpers { member, open_bar, own }
import ./main { play }
import ./tracking

const field = "Note for Latte"

fn ordered_notes(customer: TestClient) -> List<Text> {
  customer.send(Server.tracking.current()).flat_map(order => order.cups.map(cup => cup.note))
}

// What the tray says beside its notes.
fn warnings(tab: BrowserTab) -> List<Text> { tab.texts(css(".tray li .field-error")) }

test "a long note is kept whole, and holds up the tray until it's shortened"
    with scenarios, test_tabs {
  play(() => {
    (_, ann) = (open_bar(), member("ann"))
    (tab, rest) = (
      ann.open_tab("/"),
      "one sugar, no cream, in my own blue mug please. Allergy: no hazelnut syrup",
    )
    tab.click("Add Latte")
    tab.paste(field, "Oat milk, extra hot, {rest}")
    for _ in 0..2 {
      expect tab.value(field) == "Oat milk, extra hot, {rest}"
      expect warnings(tab) == ["This note is 15 characters too long."]
      expect tab.is_disabled("Order 1 drink") and tab.is_disabled("Book for later")
      tab.press_in(field, "enter")
      expect ordered_notes(ann).is_empty()
      tab.reload()
    }

    tab.type(field, rest)
    expect warnings(tab).is_empty()
    tab.click("Order 1 drink")
    expect ordered_notes(ann) == [rest]
  })
}

// An input method can put more in a field than `maxlength` allows, and the tray then stores it.
test "a tray that was stored in the middle of a word can still be ordered"
    with scenarios, test_tabs {
  play(() => {
    (_, ann) = (open_bar(), member("ann"))
    (tab, start) = (
      ann.open_tab("/"),
      "Oat milk please extra hot and please use a clean jug because I am allergic to ",
    )
    tab.click("Add Latte")
    tab.type(field, start)
    for key in tab.stored_keys(:session) {
      tab.store(:session, key, tab.stored(:session, key)?.replace(start, "{start}nuts"))
    }

    tab.reload()
    expect tab.value(field) == "{start}nuts"
    expect warnings(tab) == ["This note is 2 characters too long."]
    tab.type(field, "Allergic to nuts")
    tab.click("Order 1 drink")
    expect ordered_notes(ann) == ["Allergic to nuts"]
  })
}

test "the server takes a note of 80 characters, and refuses one of 81" with scenarios {
  play(() => {
    (_, ann, size) = (open_bar(), member("ann"), each(80, 81))
    lines = `[{"drink": "Latte", "note": "NOTE"}]`.replace("NOTE", "x".repeat(size))
    reply = ann.post("/_calls/orders/place", "\{\"lines\": {lines}}")
    expect (reply.status() == 200) == (size == 80) and ordered_notes(ann).size == Int(size == 80)
  })
}

table Letter | text: Str {
  latin      | "a"
  kana       | "な"
  emoji      | "🥜"
  quote      | "\""
}

test "any note is ordered or booked exactly as it's shown, or else not at all"
    with scenarios, test_tabs {
  set_time_limit(5m)
  play(() => {
    (_, ann) = (open_bar(), member("ann"))
    (tab, size) = (ann.open_tab("/"), each(1, 80, 81, 1000))
    note = each(Letter.all).text.repeat(size)
    for button in ["Add Tea", "Add Latte"] { tab.click(button) }
    tab.paste(field, note)
    if each(true, false) { tab.reload() }
    expect tab.value(field) == note
    if size > 80 {
      excess = (size - 80).with_noun("character", "characters")
      expect warnings(tab) == ["This note is {excess} too long."]
      expect tab.is_disabled("Order 2 drinks") and tab.is_disabled("Book for later")
      tab.press_in("Note for Tea", "enter")
      expect ordered_notes(ann).is_empty()
    } else if each(true, false) {
      tab.click("Order 2 drinks")
      expect ordered_notes(ann) == ["", note]
    } else {
      for button in ["Book for later", "Book"] { tab.click(button) }
      expect own(ann)[0].lines.map(line => line.note) == ["", note]
    }
  })
}
