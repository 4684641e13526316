#!/usr/bin/env python3
"""Tries the built site's workshop with a long history, and with a clipboard that refuses."""
from chromium import FIND_BUTTON, run_checks

# Turns the cheese round this many times, and then counts the presses of Undo that the workshop takes.
EDIT_AND_UNDO = """async (find, turns) => {
  const [left, right, undo] = ["Heading left", "Heading right", "Undo"].map(name => find(label => label == name));
  const press = button => { button.click(); return scheduler.yield() };
  for (let i = 0; i < turns; i++) await press(left.ariaPressed == "true" ? right : left);
  let count = 0;
  for (; !undo.disabled; count++) await press(undo);
  return count;
}"""


def remix_screen_12(tab):
    tab.choose_screen(12)
    tab.click("Screens")
    tab.click("Remix")


def check_long_history(tab):
    remix_screen_12(tab)
    for phase in "Full", "New moon":
        tab.click(phase)
    assert tab.run(f"({EDIT_AND_UNDO})({FIND_BUTTON}, 1100)") == 1102, "Undo goes back any distance"
    tab.wait_for("It can be caught in 29 moves.")


def check_refused_copy(tab):
    remix_screen_12(tab)
    tab.wait_for("It can be caught in 29 moves.")
    tab.run("navigator.clipboard.writeText = () => Promise.reject(); document.execCommand = () => false")
    tab.click("Copy link")
    tab.wait_for("Copying failed")


run_checks(check_long_history, check_refused_copy)
