"""Draws a saved map with librsvg and with Chromium, at their default limits unless asked."""
import os
import shutil
from ctypes import CDLL, POINTER, Structure, byref, c_char_p, c_double, c_int, c_void_p, string_at
from ctypes.util import find_library
from pathlib import Path
from subprocess import run
from tempfile import TemporaryDirectory


class Pointer(c_void_p):
    """ctypes would turn a plain c_void_p into an int, and pass that on as 32 bits."""


class GError(Structure):
    _fields_ = [("domain", c_int), ("code", c_int), ("message", c_char_p)]


def pointer_from(function, *arguments):
    function.restype = Pointer
    return function(*arguments)


def luminance(color):
    r, g, b = (v / 3294.6 if v <= 10 else ((v / 255 + 0.055) / 1.055) ** 2.4 for v in color)
    return 0.2126 * r + 0.7152 * g + 0.0722 * b


def contrast(light, dark):
    """As WCAG measures it. Text is readable from 4.5."""
    return (luminance(light) + 0.05) / (luminance(dark) + 0.05)


class Picture:
    def __init__(self, cairo, surface):
        cairo.cairo_surface_flush(surface)
        self.width = cairo.cairo_image_surface_get_width(surface)
        self.height = cairo.cairo_image_surface_get_height(surface)
        data = pointer_from(cairo.cairo_image_surface_get_data, surface)
        self.bgra = string_at(data, 4 * self.width * self.height)
        cairo.cairo_surface_destroy(surface)

    def color(self, x, y):
        assert 0 <= x < self.width and 0 <= y < self.height, (x, y)
        at = 4 * (int(y) * self.width + int(x))
        return tuple(self.bgra[at:at + 3][::-1])


def librsvg(path, width, height, unlimited=False):
    rsvg, cairo = CDLL(find_library("rsvg-2")), CDLL(find_library("cairo"))
    error = POINTER(GError)()
    file = pointer_from(rsvg.g_file_new_for_path, os.fsencode(path))
    handle = pointer_from(rsvg.rsvg_handle_new_from_gfile_sync, file, unlimited, None, byref(error))
    rsvg.g_object_unref(file)
    assert handle, f"librsvg refuses {path}: {error.contents.message.decode()}"
    surface = pointer_from(cairo.cairo_image_surface_create, 0, width, height)
    context = pointer_from(cairo.cairo_create, surface)
    viewport = (c_double * 4)(0, 0, width, height)
    is_drawn = rsvg.rsvg_handle_render_document(handle, context, viewport, byref(error))
    assert is_drawn, f"librsvg can't draw {path}: {error.contents.message.decode()}"
    cairo.cairo_destroy(context)
    rsvg.g_object_unref(handle)
    return Picture(cairo, surface)


def chromium(path, width, height, unlimited=False):
    """Chromium has no limit to lift."""
    cairo = CDLL(find_library("cairo"))
    with TemporaryDirectory(ignore_cleanup_errors=True) as folder:
        # Chromium's sandbox doesn't start as root, and these files are our own.
        run([
            "chromium", "--headless", "--no-sandbox", "--disable-gpu", "--hide-scrollbars",
            "--disable-background-networking", f"--user-data-dir={folder}",
            f"--window-size={width},{height}", f"--screenshot={folder}/shot.png",
            Path(path).resolve().as_uri(),
        ], check=True, capture_output=True, timeout=300)
        shot = os.fsencode(f"{folder}/shot.png")
        picture = Picture(cairo, pointer_from(cairo.cairo_image_surface_create_from_png, shot))
    assert (picture.width, picture.height) == (width, height)
    return picture


class Rendering:
    """A whole sheet as one renderer draws it, or `edited`, which is its SVG with some change.
    At the default zoom, the thinnest mark covers whole pixels."""

    def __init__(self, render, sheet, edited=None, zoom=2):
        path = sheet.path
        if edited is not None:
            path = Path("edited.svg")
            path.write_text(edited)
        self.corner, self.zoom = complex(*sheet.corner), zoom
        self.picture = render(path, *(round(side * zoom) for side in sheet.size))

    def color(self, at):
        """`at` is x + y * 1j in the sheet's units, from the map's top left corner."""
        pixel = (self.corner + at) * self.zoom
        return self.picture.color(pixel.real, pixel.imag)

    def colors_in(self, *edges):
        """Every pixel of a box, by its left, top, right and bottom from the sheet's own corner."""
        left, top, right, bottom = (round(edge * self.zoom) for edge in edges)
        return [self.picture.color(x, y) for x in range(left, right) for y in range(top, bottom)]


FOUND = {librsvg: find_library("rsvg-2"), chromium: shutil.which("chromium")}
RENDERERS = [render for render, found in FOUND.items() if found]

# A script still runs with what's here, but it's reported as skipped.
if missing := [render.__name__ for render in FOUND if render not in RENDERERS]:
    Path(os.environ["SKIP_FILE"]).write_text(f"not installed: {', '.join(missing)}")
