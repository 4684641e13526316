#!/usr/bin/env python3
"""Types on the built site with keyboards of other alphabets."""
from chromium import run_checks

# What the keys in these places of a US keyboard type in other alphabets. Q has no job.
PLACES = "wasdzyrhq"
ALPHABETS = {
    "Russian": "цфывянкрй",
    "Russian with Caps Lock": "ЦФЫВЯНКРЙ",
    "Greek": "ςασδζυρη;",
    "Arabic": "صشسيئغقاض",
    "Thai": "ไฟหกผ\u0e31พ\u0e49ๆ",  # Here and in Hindi, some letters join the one before.
    "Hindi": "\u0948\u094b\u0947\u094d\u0946ब\u0940प\u094c",
}
ALT, CTRL, SHIFT = 1, 2, 8


def press(tab, letter, place, modifiers=0):
    """Types a letter by the key where a US keyboard has `place`, and returns what the page says."""
    for kind in "keyDown", "keyUp":
        tab.call("Input.dispatchKeyEvent", type=kind, key=letter, code="Key" + place.upper(),
                 modifiers=modifiers)
    tab.wait_for_drawing()
    return tab.run("""document.querySelector(".stage > svg").ariaLabel
      + document.querySelector(".play").innerText""")


def check_keyboards(tab):
    tab.choose_screen(1)
    assert "You are in column 6, row 4." in press(tab, "в", "d")
    assert "You are in column 5, row 4." in press(tab, "я", "z")
    tab.play("R")
    assert "You are in column 5, row 4." in press(tab, "z", "w"), "a French Z undoes"

    def answer(letter, place, modifiers=0):
        tab.play("rRs.z")  # On the rope, with a move to redo, every key has its own answer.
        return press(tab, letter, place, modifiers)

    tab.choose_screen(4)
    usual = {place: answer(place, place) for place in PLACES}
    assert len(set(usual.values())) == len(PLACES)
    for name, letters in ALPHABETS.items():
        for letter, place in zip(letters, PLACES, strict=True):
            assert answer(letter, place) == usual[place], f"{name}, in {place}'s place"
    for letter, place in zip(PLACES, PLACES[1:] + PLACES[0]):
        assert answer(letter, place) == usual[letter], f"{letter} works wherever it is"
    for other in ["é", "ı", "ß", "ẓ", ",", "№", "Dead"]:
        assert answer(other, "r") == usual["q"], f"{other} isn't a letter of another alphabet"
    for held in ALT, CTRL, SHIFT:
        for letter, place in ("я", "z"), ("ц", "w"):
            assert answer(letter, place, held) == answer(place, place, held)


run_checks(check_keyboards)
