#!/usr/bin/env -S python3 -B
"""The page in a high-contrast theme, which a page test can't turn on. It's judged by its pixels."""
import time

from chromium import open_sample

# `lights` gives the luminance of each pixel of a box, in the latest picture.
MEASURES = """
    window.lights = box => {
        const place = [box.x, box.y, box.width, box.height].map(it => it * devicePixelRatio)
        const bytes = picture.getImageData(...place).data
        const linear = at => (bytes[at] / 255) ** 2.2
        return Array.from({ length: bytes.length / 4 }, (_, i) =>
            0.2126 * linear(4 * i) + 0.7152 * linear(4 * i + 1) + 0.0722 * linear(4 * i + 2))
    }
    window.contrast = (a, b) => (Math.max(a, b) + 0.05) / (Math.min(a, b) + 0.05)

    // The box is made smaller, so that a border isn't taken for a letter.
    window.isReadable = text => {
        const range = new Range()
        range.selectNodeContents(text)
        const box = range.getClientRects()[0]
        const inside = lights(new DOMRect(box.x + 1, box.y + 2, box.width - 2, box.height - 4))
        return contrast(inside.reduce((a, b) => Math.min(a, b)), inside.reduce((a, b) => Math.max(a, b))) >= 4.5
    }

    // How much of the margin round a tile's picture stands out from the page. The + is left out.
    window.framing = tile => {
        const mat = tile.querySelector(".mat").getBoundingClientRect()
        const [page] = lights(new DOMRect(1, 1, 1, 1))
        const edge = lights(new DOMRect(mat.x - 6, mat.y + 20, 12, mat.height - 40))
        return edge.filter(light => contrast(light, page) >= 3).length / edge.length
    }
"""


def take_picture(tab):
    time.sleep(1.2)  # A fold's animation has to end.
    png = tab.send("Page.captureScreenshot")["data"]
    tab.run(f"""(async () => {{
        const bitmap = await createImageBitmap(new Blob([Uint8Array.from(atob("{png}"), it => it.charCodeAt())]))
        window.picture = new OffscreenCanvas(bitmap.width, bitmap.height).getContext("2d", {{ willReadFrequently: true }})
        picture.drawImage(bitmap, 0, 0)
    }})()""")


def the_selected_tile_is_named_and_marked(tab):
    for selected in ["Tsuru 1", "Kame 1"]:
        take_picture(tab)
        tiles = tab.run("""[...document.querySelectorAll(".tile")].slice(0, 8).map(tile => {
            const name = tile.querySelector(".name")
            return [name.textContent, isReadable(name), framing(tile) > 0.15]
        })""")
        blank = [name for name, is_readable, _ in tiles if not is_readable]
        marked = [name for name, _, is_marked in tiles if is_marked]
        assert (blank, marked) == ([], [selected]), f"{blank} can't be read, and {marked} are marked"
        tab.press("j")


def all_words_can_be_read_whatever_is_chosen(tab):
    """It presses one of each kind of control that shows a state. Those that are off may be faint."""
    presses = ["Suggest", "Gather Matsu 1", "2 folds", "2 pairs", "Roll unused", "Practice", "Step forward"]

    # An open menu covers the rest of the page, so just its six items are sure to be found.
    for labels, fewest in [(presses, 150), (["Fold it yourself"], 150), (["Plan a lesson"], 6)]:
        for label in labels:
            tab.click(label)
        take_picture(tab)
        words = tab.run("""{
            const words = [], walker = document.createTreeWalker(document.body, NodeFilter.SHOW_TEXT)
            while (walker.nextNode()) {
                const text = walker.currentNode, holder = text.parentElement, range = new Range()
                range.selectNodeContents(text)
                const box = range.getClientRects()[0]
                if (!/\\w/.test(text.data) || !(box?.width > 3) || holder.closest(":disabled, .sr-only")) continue
                const shows = y => holder.closest(".tile, .stair, button, p, h2, div").contains(document.elementFromPoint(box.x + 1, y))
                if (shows(box.top + 2) && shows(box.bottom - 2)) words.push([`${text.data} (${holder.classList[0]})`, isReadable(text)])
            }
            words
        }""")
        unreadable = [word for word, is_readable in words if not is_readable]
        assert len(words) >= fewest and not unreadable, f"of {len(words)} texts, these can't be read: {unreadable}"


for theme in ["light", "dark"]:
    with open_sample() as tab:
        tab.resize(1440, 1200, pixel_ratio=2)
        features = {"forced-colors": "active", "prefers-color-scheme": theme}
        tab.send("Emulation.setEmulatedMedia", features=[{"name": name, "value": value} for name, value in features.items()])
        tab.run(MEASURES)
        the_selected_tile_is_named_and_marked(tab)
        all_words_can_be_read_whatever_is_chosen(tab)
