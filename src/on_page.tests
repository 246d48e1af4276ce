// What scenes press and read on a case's two screens. by_call.tests has the helpers that use no
// page. `home` is a customer's tab, and `office` a technician's.
import test_tabs { BrowserTab, css }
import ./lamp { click, plug, rattle }

// ## Her screen

pub fn answer(home: BrowserTab, choice: Str) {
  home.click(css("label", text: choice))
  home.click("Continue")
}

pub fn correct(home: BrowserTab, question: Str, choice: Str) {
  begin_correction(home, question)
  finish_correction(home, choice)
}

pub fn begin_correction(home: BrowserTab, question: Str) {
  home.click("Change your reply to “{question}”")
}

pub fn finish_correction(home: BrowserTab, choice: Str) {
  home.click(css("dialog label", text: choice))
  home.click("Change my reply")
}

// Her card may have the same button.
pub fn report_in_dialog(home: BrowserTab, button: Str) {
  home.click(css("dialog button", text: button))
}

pub fn card_title(home: BrowserTab) -> List<Text> { home.texts(css(".spotlight h2")) }

// ## The desk's screen

// These are how it lists `three_check_lamp`'s checks.
pub const listed_plug = "{plug} · 1 minute"
pub const listed_rattle = "{rattle} · 3 minutes"
pub const listed_click = "{click} · 5 minutes"

pub fn pick(office: BrowserTab, listed: Str) {
  office.type("Check to pick", listed)
  office.click("Pick it")
}

// Confirms the fault that's chosen, or closes the case with none.
pub fn end_case(office: BrowserTab, is_confirming: Bool) {
  begin_ending(office, is_confirming)
  finish_ending(office, is_confirming)
}

// This leaves him being asked whether he's sure.
pub fn begin_ending(office: BrowserTab, is_confirming: Bool) {
  office.click(if is_confirming { "Confirm fault" } else { "Close without a fault" })
}

pub fn finish_ending(office: BrowserTab, is_confirming: Bool) {
  office.click(if is_confirming { "Yes, confirm it" } else { "Close it" })
}

// ## Either screen

pub fn write(tab: BrowserTab, text: Str) {
  tab.type("Your message", text)
  tab.click("Send")
}

// Each suspect's name, and then its percentage.
pub fn suspects(tab: BrowserTab) -> List<Text> {
  tab.texts(css(".suspect strong, .suspect .number"))
}

// Each fix's words under "Already tried", and then how it went.
pub fn tried_fixes(tab: BrowserTab) -> List<Text> {
  tab.texts(css(".tried-fix small, .tried-fix .badge"))
}

pub fn is_stopped(tab: BrowserTab) -> Bool { tab.screen().contains("Have another look") }
