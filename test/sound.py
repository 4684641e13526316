#!/usr/bin/env python3
"""Listens to the notes that the built site plays."""
from chromium import run_checks

# Keeps the pitch of each note that's started on a path to the speakers.
LISTEN = """
window.notes = [];
const {connect} = AudioNode.prototype, {start} = OscillatorNode.prototype;
const isHeard = node => node instanceof AudioDestinationNode || node.next && isHeard(node.next);
AudioNode.prototype.connect = function (next) { this.next = next; return connect.call(this, next) };
OscillatorNode.prototype.start = function (time) {
  if (isHeard(this)) notes.push(this.frequency.value);
  start.call(this, time);
};
"""


def notes_of(tab, letters):
    tab.play(letters)
    return tab.run("notes.splice(0)")


def check_sound(tab):
    tab.run(LISTEN)
    tab.choose_screen(3)
    waning, waxing = notes_of(tab, "..."), notes_of(tab, "...")
    assert waning[0] > waning[1] > waning[2] < waxing[0] < waxing[1] < waxing[2]
    assert notes_of(tab, "Uzyr") == [], "only a move that's made has a note"
    fall = notes_of(tab, "L")
    assert len(fall) == 5 and fall == sorted(fall, reverse=True)
    tab.choose_screen(1)
    catch = notes_of(tab, "RRRRRR..")[7:]
    assert len(catch) == 5 and catch == sorted(catch)

    tab.click("Mute")
    assert notes_of(tab, "rRRRRRR..") == [] and tab.shows(".end-card"), "Mute silences a catch"
    tab.choose_screen(3)
    assert notes_of(tab, "L") == [] and tab.shows(".lost"), "Mute silences a fall"
    tab.click("Unmute")
    assert notes_of(tab, "zL") == fall


run_checks(check_sound)
