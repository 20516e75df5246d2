import test_tabs { css }
import ./helpers { desk_place, open_page, show_period }

with test_tabs

test "a seat's level is broken down by neighbor" {
  tab = open_page()
  show_period(tab, "Night")
  tab.focus("Desk 19")
  expect tab.texts(css("#inspector h2")) == ["Tala, desk 19"]
  expect tab.texts(css(".headline > *")) == ["62 dB", "from 6 neighbors", "Overheard"]
  expect tab.texts(css(".neighbors .who")) == ["Vince", "Xander", "Bayani"]
  expect tab.texts(css(".neighbors .share")) == ["62%", "21%", "5%"]
  expect tab.texts(css(".users")) == ["Used by Pia (Mid) and Tala (Night)."]
  expect tab.texts(css(".whose")) == ["Tala's voice, dB"]
  expect tab.texts(css(".sum dd")) == ["66.0", "−3.5", "−2.9", "0.0", "59.6 dB"]

  tab.click(css(".neighbors button", showing: "Xander"))
  expect tab.texts(css(".sum dd")) == ["60.0", "0.0", "−5.1", "0.0", "54.9 dB"]
}

test "a voice's detour over a partition is drawn and added up" {
  tab = open_page()
  tab.focus("Desk 4")

  // Paolo is 140 cm along and 180 cm across, so the detour is 2 × √(114² + 20²) − 228 = 3.5 cm.
  expect tab.texts(css(".sum dt")) == [
    "Voice, 1 m ahead",
    "Facing 38° away",
    "2.3 m apart",
    "3 cm detour over 1 partition",
    "At the headset",
  ]
  expect tab.texts(css(".sum dd")) == ["66.0", "−0.7", "−7.2", "−6.0", "52.1 dB"]
  expect tab.attribute(css(".string"), "points") == "34,-50 160,-59 286,-50"
}

test "a partition that's lowered to mouth height stops nothing, and says so" {
  tab = open_page()
  tab.focus("Partition 1")
  tab.type("Height", "120 cm")
  expect tab.has_text(css("#inspector"), "it stops nothing")
  tab.focus("Desk 4")
  expect tab.texts(css(".sum dd")) == ["66.0", "−0.7", "−7.2", "0.0", "58.1 dB"]
}

test "an agent can face away from a neighbor without turning the desk" {
  tab = open_page()
  tab.focus("Desk 2")

  // Paolo faces south, so his right is toward Amihan at desk 1, and away from Bea at desk 3.
  tab.type("Agent faces", "90° to their right")
  expect tab.attribute(css("[data-desk='2'] .facing"), "transform") == "rotate(270)"
  expect desk_place(tab, 2) == "translate(310 130) rotate(180)"
  tab.focus("Desk 3")
  expect tab.texts(css(".sum dd")) == ["66.0", "−7.0", "−2.9", "0.0", "56.1 dB"]
}

test "the buttons turn and remove an empty desk, and no level changes" {
  tab = open_page()
  before = tab.texts(css(".sitter .level"))
  tab.focus("Desk 5")
  expect tab.has_text(css("#inspector"), "No shift uses this desk.")
  tab.click("Turn left")
  expect desk_place(tab, 5) == "translate(310 310) rotate(345)"
  tab.click("Remove")
  expect tab.count(css("#inspector")) == 0 and tab.count(css(".desk")) == 27
  expect tab.texts(css(".sitter .level")) == before
}
