#!/usr/bin/env -S python3 -B
"""Adding files in the editor. A page test reads them all within one step, so it never sees the wait."""
import json
import pathlib
import tempfile
import time

from chromium import control, open_sample

SAVE = control("Save and solve")
FIELD = "document.querySelector('.editor textarea')"


def level_text(number):
    squares = ["."] * 36
    squares[number % 18], squares[18 + number // 18 % 18] = "a", "a"
    return "\n".join([f"Level {number}"] + ["".join(squares[at:at + 6]) for at in range(0, 36, 6)])


def write_file(folder, number):
    path = pathlib.Path(folder, f"level-{number}.txt")
    path.write_text(level_text(number) + "\n")
    return str(path)


def choose(tab, paths):
    field = tab.send("Runtime.evaluate", expression="document.querySelector('.editor input[type=file]')")
    tab.send("DOM.setFileInputFiles", objectId=field["result"]["objectId"], files=paths)


def saved_text(tab):
    return json.loads(tab.run("localStorage.sources"))["own_text"]


def saving_at_the_first_moment_keeps_every_file(tab, folder):
    tab.click("Your levels")
    tab.click("Include the sample batch")
    choose(tab, [write_file(folder, number) for number in range(300)])
    tab.wait_for(f"!{SAVE}.disabled")
    tab.click("Save and solve")
    tab.wait_for(f"!{FIELD}")
    saved = saved_text(tab).split("\n\n")
    assert saved == [level_text(number) for number in range(300)], f"{len(saved)} of 300 were saved"


def discarded_files_never_turn_up(tab, folder):
    tab.click("Your levels")
    choose(tab, [write_file(folder, number) for number in range(300)])
    for label in ["Cancel", "Discard"]:
        tab.click(label)
    tab.wait_for(f"!{FIELD}")
    tab.click("Your levels")
    time.sleep(2)
    assert tab.run(f"{FIELD}.value") == "" and tab.run("localStorage.sources") is None
    assert not tab.run(f"{SAVE}.disabled")


for check in [
    saving_at_the_first_moment_keeps_every_file,
    discarded_files_never_turn_up,
]:
    with open_sample() as tab, tempfile.TemporaryDirectory() as folder:
        check(tab, folder)
