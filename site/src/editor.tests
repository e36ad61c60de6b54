import test_tabs { BrowserTab, css, open_blank_tab, open_tab, wait }
import ./drummer { QuietSpeaker, plan, play_exactly, warm_tab }
import ./players { racenica }
import ./score { Score }
import ./speaker { Speaker }

with test_tabs, Speaker = QuietSpeaker {}

fn names(tab: BrowserTab) -> List<Text> { tab.texts(css(".dance strong")) }

fn enter_dance(tab: BrowserTab) {
  tab.click("Add a dance")
  tab.type("Name", " Eleno ")
  tab.type("Eighths in a bar", "12")
  tab.type("Groups", "3 2 2 3 2")
  tab.type("Eighths a minute", "240")
}

test "a new dance is chosen, and is still there after a reload" {
  tab = open_tab("/")
  enter_dance(tab)
  expect tab.texts(css("dialog .beat.long")) == ["1", "4"]
  tab.click("Save")
  expect tab.texts(css("#stage header")) == ["Eleno 12/8 at 240 eighths a minute"]
  tab.reload()
  expect tab.texts(css(".dance small")).last() == "12/8 · 3+2+2+3+2"
}

test "a mistake is explained, and can't be saved" {
  tab = open_tab("/")
  enter_dance(tab)
  (field, text, problem) = each(
    ("Groups", "2+2+3", "These groups add up to 7, but the bar has 12."),
    ("Eighths in a bar", "11", "These groups add up to 12, but the bar has 11."),
    ("Eighths in a bar", "", "A bar can have from 5 to 25 eighths."),
    ("Groups", "4+3+3+2", "Each group is a 2 or a 3. Write a 4 as 2+2."),
    ("Groups", "3333", "That's an even meter. It needs both a 2 and a 3."),
    ("Eighths a minute", "601", "The tempo can be from 100 to 600 eighths a minute."),
    ("Name", " ", "Give the dance a name."),
  )
  tab.type(field, text)
  tab.press("enter")
  expect tab.texts(css("#problem")) == [problem] and tab.is_disabled("Save")
  expect Speaker.play.calls.is_empty()
  tab.click("Cancel")
  expect names(tab).size == 5
  tab.click("Add a dance")
  expect tab.value("Name") == ""
}

test "a new name keeps a dance's progress, and new groups start it over" {
  tab = warm_tab()
  play_exactly(tab, racenica(1))
  tab.click("Edit Račenica")
  tab.type("Name", "Opener")
  tab.click("Save")
  expect plan(tab) == ["100%", "2 bars", "none"] and tab.count(css("#verdict")) == 1
  tab.click("Edit Opener")
  tab.type("Groups", "232")
  tab.click("Save")
  expect plan(tab) == ["100%", "1 bar", "none"] and tab.count(css("#verdict")) == 0
}

test "a removed dance can be put back in its place" {
  tab = open_tab("/")
  tab.click("Edit Lesno")
  tab.click("Remove")
  expect names(tab) == ["Račenica", "Čoček", "Pajduška", "Kopanica"]
  tab.click("Undo")
  expect names(tab) == ["Račenica", "Lesno", "Čoček", "Pajduška", "Kopanica"]
}

test "an empty set list says what to do" {
  tab = open_tab("/")
  for name in names(tab) {
    tab.click("Edit {name}")
    tab.click("Remove")
  }

  expect tab.is_visible("The set list is empty")
  enter_dance(tab)
  tab.click("Save")
  expect names(tab) == ["Eleno"] and tab.is_enabled("Warm up")
}

test "a saved pattern that doesn't add up is never shown" {
  tab = open_blank_tab()
  (eighths, shown) = each((7, "Mine"), (8, "Račenica"))
  saved = `{"dances":[{"id":1,"pattern":{"name":"Mine","tempo":300,"meter":{"eighths":N,"groups":[2,2,3]}}}]}`
  tab.store(:local, "set-list", saved.replace("N", "{eighths}"))
  tab.visit("/")
  expect names(tab).first() == shown
}

test "he's told if his set list can't be read, and a copy outlasts the next save" {
  tab = open_tab("/")
  enter_dance(tab)
  tab.click("Save")
  expect not tab.has_text(css("#set-list"), "couldn't be read")
  saved = tab.stored(:local, "set-list") else panic("he has saved a dance")
  damaged = each(saved.replace(`"eighths":5`, `"eighths":6`), saved.first_bytes(200).text(), "null")
  tab.store(:local, "set-list", damaged)
  tab.reload()
  expect names(tab).size == 5 and tab.has_text(css("#set-list"), "couldn't be read")
  enter_dance(tab)
  tab.click("Save")
  expect tab.stored(:local, "set-list.unread") == damaged
}

test "a round stops if another tab changes its dance, but not if it adds one" {
  tab = warm_tab()
  other = open_tab("/")
  tab.click("Start round")
  wait(4s)
  enter_dance(other)
  other.click("Save")
  expect tab.is_enabled("Stop") and names(tab).size == 6
  other.click("Edit Račenica")
  other.type("Groups", "322")
  other.click("Save")
  expect tab.is_disabled("Stop")
}

test "renaming a dance doesn't undo the tempo or the rounds that another tab has saved" {
  tab = open_tab("/")
  tab.click("Edit Račenica")
  tab.type("Name", "Opener")
  other = warm_tab()
  other.click("Edit Račenica")
  other.type("Eighths a minute", "240")
  other.click("Save")
  score = Score { ..racenica(1), eighth: 250 }
  play_exactly(other, score)
  tab.click("Save")
  expect tab.texts(css("#stage header")) == ["Opener 7/8 at 240 eighths a minute"]
  expect tab.texts(css("#history tbody tr")) == ["1 You held it 100% 1 bar 100%"]
}

const changes: List<(Text, Text)> = [
  ("Name", "Opener"), ("Groups", "2+3+2"), ("Eighths a minute", "240"),
]

fn change_racenica(tab: BrowserTab, change: (Text, Text)) {
  tab.click("Edit Račenica")
  tab.type(change.0, change.1)
}

test "whichever fields two tabs change at once, both changes are kept" {
  set_time_limit(120s)
  (mine, theirs) = (changes[each(0..3)], changes[each(0..3)])
  (tab, other) = (open_tab("/"), open_tab("/"))
  change_racenica(tab, mine)
  change_racenica(other, theirs)
  other.click("Save")
  tab.click("Save")
  other.click("Edit {names(other)[0]}")
  expect other.value(mine.0) == mine.1 and other.value(theirs.0) == theirs.1
}

test "whichever field is changed, it's saved though another tab has removed the dance" {
  mine = changes[each(0..3)]
  (tab, other) = (open_tab("/"), open_tab("/"))
  change_racenica(tab, mine)
  other.click("Edit Račenica")
  other.click("Remove")
  tab.click("Save")
  expect names(tab).size == 5
  tab.click("Edit {names(tab)[4]}")
  expect tab.value(mine.0) == mine.1
}

test "moving the first dance down keeps it chosen, and the order is saved" {
  tab = open_tab("/")
  tab.press_in("Move Račenica", "space")
  tab.press("down")
  tab.press("space")
  expect tab.texts(css("#stage h2")) == ["Račenica"]
  tab.reload()
  expect names(tab) == ["Lesno", "Račenica", "Čoček", "Pajduška", "Kopanica"]
}

// The part as the open editor shows it.
fn picked(tab: BrowserTab) -> Text { tab.texts(css("#part [aria-pressed=true]")).join("-") }

fn part_of(tab: BrowserTab, name: Str) -> Text {
  tab.click("Edit {name}")
  part = picked(tab)
  tab.click("Cancel")
  part
}

fn regroup(tab: BrowserTab, eighths: Str, groups: Str) {
  tab.type("Eighths in a bar", eighths)
  tab.type("Groups", groups)
}

test "a dance starts with beat 1 low and the rest high, but for Čoček and Kopanica" {
  tab = open_tab("/")
  enter_dance(tab)
  tab.click("Save")
  expect names(tab).map(name => part_of(tab, name)) == [
    "low-high-high", "low-high-high", "low-high-low-high", "low-high", "low-high-low-high-high",
    "low-high-high-high-high",
  ]
}

test "a part that's all one stroke is explained, and can't be saved" {
  tab = open_tab("/")
  tab.click("Edit Pajduška")
  tab.click(each("Beat 1 high", "Beat 2 low"))
  tab.press_in("Name", "enter")
  expect tab.texts(css("#problem")) == ["The part needs at least one low stroke and one high one."]
  expect tab.is_disabled("Save")
  tab.click("Cancel")
  expect part_of(tab, "Pajduška") == "low-high"
}

test "beats keep their strokes by number, however the groups are retyped" {
  tab = open_tab("/")
  tab.click("Edit Kopanica")
  regroup(tab, "5", "23")
  expect picked(tab) == "low-high"
  regroup(tab, "13", "232222")
  tab.click("Beat 5 low")
  tab.click("Save")
  tab.reload()
  expect part_of(tab, "Kopanica") == "low-high-low-high-low-high"
}

test "if one tab changes the part and another the groups, each beat has one stroke" {
  set_time_limit(120s)
  (eighths, groups, clicks, merged) = each(
    ("9", "2223", ["Beat 1 low", "Beat 3 low"], "low-high-low-high"),
    ("5", "23", ["Beat 1 high", "Beat 2 low"], "high-low"),
    ("5", "23", ["Beat 1 high", "Beat 3 low"], "low-high"),
  )
  (tab, other) = (open_tab("/"), open_tab("/"))
  tab.click("Edit Račenica")
  for target in clicks { tab.click(target) }
  other.click("Edit Račenica")
  regroup(other, eighths, groups)
  for saver in if each(true, false) { [tab, other] } else { [other, tab] } { saver.click("Save") }
  expect part_of(tab, "Račenica") == merged
}

test "renaming a dance doesn't undo the part that another tab has saved" {
  (tab, other) = (open_tab("/"), open_tab("/"))
  change_racenica(tab, ("Name", "Opener"))
  other.click("Edit Račenica")
  other.click("Beat 3 low")
  other.click("Save")
  tab.click("Save")
  expect part_of(other, "Opener") == "low-high-low"
}

test "a saved part that doesn't fit its dance is made to, and the dance is kept" {
  tab = open_blank_tab()
  (strokes, shown) = each(
    (`[]`, "low-high-high"),
    (`["high","low"]`, "high-low-high"),
    (`["low","low","high","low"]`, "low-low-high"),
    (`["high","high","high","low"]`, "low-high-high"),
  )
  pattern = `{"name":"Mine","tempo":300,"meter":{"eighths":7,"groups":[2,2,3]},"strokes":S}`
  saved = `{"dances":[{"id":1,"pattern":P}]}`.replace("P", pattern.replace("S", strokes))
  tab.store(:local, "set-list", saved)
  tab.visit("/")
  expect part_of(tab, "Mine") == shown
}
