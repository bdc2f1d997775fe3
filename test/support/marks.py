"""Measures how plain a mark is, by taking one picture with it and another without."""
import base64
import functools
import json
import struct
import zlib


def force_colors(tab, scheme):
    tab.call("Emulation.setEmulatedMedia", features=[
        {"name": "forced-colors", "value": "active"},
        {"name": "prefers-color-scheme", "value": scheme},
    ])


def pixels_of(png):
    """Reads a screenshot that was encoded for speed, whose rows are stored as they are or as
    differences from the row above."""
    width, height, _, color_type = struct.unpack(">IIBB", png[16:26])
    packed, at = b"", 8
    while at < len(png):
        size, kind = struct.unpack(">I4s", png[at:at + 8])
        packed += png[at + 8:at + 8 + size] if kind == b"IDAT" else b""
        at += size + 12

    step = {2: 3, 6: 4}[color_type]
    data, stride = zlib.decompress(packed), 1 + width * step
    row = bytes(stride - 1)
    for start in range(0, height * stride, stride):
        stored = data[start + 1:start + stride]
        assert data[start] in (0, 2), f"a row has filter {data[start]}"
        row = bytes((a + b) % 256 for a, b in zip(stored, row)) if data[start] else stored
        yield from (row[x:x + 3] for x in range(0, len(row), step))


@functools.cache
def luminance(pixel):
    red, green, blue = (
        part / 3294.6 if part <= 10 else ((part / 255 + 0.055) / 1.055) ** 2.4 for part in pixel)
    return 0.2126 * red + 0.7152 * green + 0.0722 * blue


def contrast(one, other):
    darker, lighter = sorted([luminance(one), luminance(other)])
    return (lighter + 0.05) / (darker + 0.05)


def is_plain(tab, selector, unmark):
    """Whether the script `unmark`, which is given the element as `it`, changes enough pixels by 3
    to 1 to make a line across it."""
    element = f"document.querySelector({json.dumps(selector)})"
    box = tab.evaluate(f"{element}.getBoundingClientRect().toJSON()")
    clip = {"x": box["x"] - 5, "y": box["y"] - 5,
            "width": box["width"] + 10, "height": box["height"] + 10, "scale": 1}

    def picture():
        tab.evaluate("document.getAnimations().forEach(it => it.finish())")
        shot = tab.call("Page.captureScreenshot", clip=clip, optimizeForSpeed=True)
        return list(pixels_of(base64.b64decode(shot["data"])))

    marked = picture()

    # The page's own element is put back afterward, so only a copy is changed.
    tab.evaluate(f"""{{ window.real = {element}; const it = window.standIn = real.cloneNode(true);
        real.replaceWith(it); {unmark} }}""")
    unmarked = picture()
    tab.evaluate("standIn.replaceWith(real)")
    changed = sum(contrast(one, other) >= 3 for one, other in zip(marked, unmarked))
    return changed >= min(box["width"], box["height"])
