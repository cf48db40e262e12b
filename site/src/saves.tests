// Reads and writes the browser's save, for the page tests.
import json
import test_tabs { BrowserTab }
import ./rules/script { Script }

// This is spelled out again, since a page that used another key would lose everyone's tale.
const save_key = "mushroom-oracle"

pub fn text_in(tab: BrowserTab) -> Text? { tab.stored(:local, save_key) }

pub fn script_in(tab: BrowserTab) -> Script? { json.decode<Script>(try text_in(tab)) }

// What the page has set aside because it couldn't be read.
pub fn unread_text_in(tab: BrowserTab) -> Text? { tab.stored(:local, "{save_key}.unread") }

// Saves as another tab would. A tab that's frozen, or that Back could return to, doesn't hear of
// it.
pub fn write_text(tab: BrowserTab, text: Str?, is_heard: Bool = true) {
  tab.store(:local, save_key, text, is_heard: is_heard)
}

pub fn write(tab: BrowserTab, script: Script, is_heard: Bool = true) {
  write_text(tab, json.encode(script), is_heard: is_heard)
}
