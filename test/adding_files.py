#!/usr/bin/env -S python3 -B
"""Adding files in the editor. A page test reads them all within one step, so it never sees the wait."""
import json
import pathlib
import random
import tempfile
import time

from chromium import control, open_sample

SAVE = control("Save and solve")
FIELD = "document.querySelector('.editor textarea')"
SAYS_ADDING = "document.querySelector('.editor').innerText.includes('Adding files')"
LEFT_OUT = "document.querySelector('.editor [role=alert]')?.textContent.split('Left out: ')[1].split(', ') ?? []"

# From then on, a file isn't read until its name is in `ready`, as if it were on a slow disk.
HOLD_READS = """
    window.ready = new Set()
    for (const method of ["arrayBuffer", "bytes", "text"]) {
        const read = Blob.prototype[method]
        Blob.prototype[method] = async function () {
            while (!ready.has(this.name)) await new Promise(resume => setTimeout(resume, 5))
            return read.call(this)
        }
    }
"""


def level_text(number):
    squares = ["."] * 36
    squares[number % 18], squares[18 + number // 18 % 18] = "a", "a"
    return "\n".join([f"Level {number}"] + ["".join(squares[at:at + 6]) for at in range(0, 36, 6)])


def file_name(number):
    return f"level-{number}.txt"


def write_file(folder, number, is_utf8=True):
    path = pathlib.Path(folder, file_name(number))
    path.write_bytes(f"{level_text(number)}\n".encode() if is_utf8 else "鶴\naa".encode("shift_jis"))
    return str(path)


def choose(tab, paths):
    field = tab.send("Runtime.evaluate", expression="document.querySelector('.editor input[type=file]')")
    tab.send("DOM.setFileInputFiles", objectId=field["result"]["objectId"], files=paths)


def drop(tab, paths):
    x, y = tab.middle_of("document.querySelector('.drop-zone')")
    for kind in ["dragEnter", "dragOver", "drop"]:
        tab.send("Input.dispatchDragEvent", type=kind, x=x, y=y, data={"items": [], "files": paths, "dragOperationsMask": 1})


def saved_text(tab):
    return json.loads(tab.run("localStorage.sources"))["own_text"]


def saving_at_the_first_moment_keeps_every_file(tab, folder):
    tab.click("Your levels")
    tab.click("Include the sample batch")
    choose(tab, [write_file(folder, number) for number in range(300)])
    tab.wait_for(f"!{SAVE}.disabled")
    tab.click("Save and solve")
    tab.wait_for(f"!{FIELD}")
    saved = saved_text(tab).split("\n\n")
    assert saved == [level_text(number) for number in range(300)], f"{len(saved)} of 300 were saved"


def discarded_files_never_turn_up(tab, folder):
    tab.click("Your levels")
    choose(tab, [write_file(folder, number) for number in range(300)])
    for label in ["Cancel", "Discard"]:
        tab.click(label)
    tab.wait_for(f"!{FIELD}")
    tab.click("Your levels")
    time.sleep(2)
    assert tab.run(f"{FIELD}.value") == "" and tab.run("localStorage.sources") is None
    assert not tab.run(f"{SAVE}.disabled")


def whenever_she_can_save_each_file_is_added_or_named(tab, folder):
    """Files are chosen and dropped while others are read, and she types and half cancels meanwhile."""
    rng = random.Random(1)
    tab.run(HOLD_READS)
    for _ in range(12):
        tab.run("ready.clear()")
        tab.click("Your levels")
        is_utf8, typed, waiting = [], [], []
        for step in range(8):
            choice = rng.randrange(5) if step else 0
            if choice < 2:
                numbers = range(len(is_utf8), len(is_utf8) + rng.randint(1, 3))
                is_utf8 += [rng.random() < 0.6 for _ in numbers]
                waiting += numbers
                rng.choice([choose, drop])(tab, [write_file(folder, number, is_utf8[number]) for number in numbers])
            elif choice == 2:
                typed.append(f"Typed {step}\naa")
                tab.run(f"{FIELD}.focus(); {FIELD}.setSelectionRange(0, 0)")
                tab.send("Input.insertText", text=typed[-1] + "\n\n")
            elif choice == 3:
                for label in ["Cancel", "Keep editing"]:
                    tab.click(label)
            else:
                rng.shuffle(waiting)
                tab.run(f"{json.dumps([file_name(number) for number in waiting[1:]])}.forEach(it => ready.add(it))")
                del waiting[1:]
            time.sleep(0.05)
            assert tab.run(f"{SAVE}.disabled"), f"she can save without the files {waiting}"
            assert tab.run(SAYS_ADDING)

        tab.run(f"{json.dumps([file_name(number) for number in waiting])}.forEach(it => ready.add(it))")
        tab.wait_for(f"!{SAVE}.disabled")
        added = [level_text(number) for number, is_read in enumerate(is_utf8) if is_read]
        assert tab.run(f"{FIELD}.value").strip() == "\n\n".join(typed[::-1] + added)
        assert tab.run(LEFT_OUT) == [file_name(number) for number, is_read in enumerate(is_utf8) if not is_read]
        assert not tab.run(SAYS_ADDING)

        # The next round would find this file in its text, if it outlived the editor.
        choose(tab, [write_file(folder, 99)])
        for label in ["Cancel", "Discard"]:
            tab.click(label)
        tab.wait_for(f"!{FIELD}")
        tab.run(f"ready.add('{file_name(99)}')")
        time.sleep(0.05)


def a_thousand_files_take_a_few_seconds(tab, folder):
    paths = [write_file(folder, number, is_utf8=number != 499) for number in range(1001)]
    for add in [choose, drop]:
        tab.click("Your levels")
        start = time.monotonic()
        add(tab, paths)
        tab.wait_for(f"{FIELD}.value.includes('Level 1000') && !{SAVE}.disabled", seconds=10)
        print(f"{add.__name__}: 1,001 files took {time.monotonic() - start:.1f} s")
        assert tab.run(f"{FIELD}.value") == "\n\n".join(level_text(number) for number in range(1001) if number != 499)
        assert tab.run(LEFT_OUT) == [file_name(499)]
        for label in ["Cancel", "Discard"]:
            tab.click(label)
        tab.wait_for(f"!{FIELD}")


def more_files_do_not_mean_more_drawing(tab, folder):
    """Each drawing costs as much as the whole text, so this holds the time down on any machine."""
    drawings = []
    for count in [2, 20, 60]:
        tab.click("Your levels")
        tab.run("""{
            const counter = window.counter = { drawings: 0 }
            new MutationObserver(() => counter.drawings++)
                .observe(document.querySelector(".editor"), { subtree: true, childList: true, characterData: true })
        }""")
        choose(tab, [write_file(folder, number, is_utf8=number % 2 == 1) for number in range(count)])
        tab.wait_for(f"{FIELD}.value.includes('Level {count - 1}') && !{SAVE}.disabled")
        drawings.append(tab.run("counter.drawings"))
        for label in ["Cancel", "Discard"]:
            tab.click(label)
        tab.wait_for(f"!{FIELD}")
    assert max(drawings) <= 5, f"2, 20 and 60 files drew the editor {drawings} times"


for check in [
    saving_at_the_first_moment_keeps_every_file,
    discarded_files_never_turn_up,
    whenever_she_can_save_each_file_is_added_or_named,
    a_thousand_files_take_a_few_seconds,
    more_files_do_not_mean_more_drawing,
]:
    with open_sample() as tab, tempfile.TemporaryDirectory() as folder:
        check(tab, folder)
