"""Has Chromium draw an SVG, and reads back its pixels, or what the pointer finds in it."""
import base64
import json
import re
import shutil
import subprocess
import tempfile
from pathlib import Path

# Pixels to a unit of the SVG. With two, even a thin outline fills a pixel on each side of its edge.
SCALE = 2

# The page prints its width, and then each run of equal pixels as a count and a color.
PAGE = """<body><script>
const image = new Image()
image.onload = () => {
  const [width, height] = [image.width * %(scale)d, image.height * %(scale)d]
  const canvas = new OffscreenCanvas(width, height).getContext("2d")
  canvas.drawImage(image, 0, 0, width, height)
  const pixels = new Uint32Array(canvas.getImageData(0, 0, width, height).data.buffer)
  const numbers = [width]
  for (let start = 0, end = 1; end <= pixels.length; end++) {
    if (pixels[end] !== pixels[start]) {
      numbers.push(end - start, pixels[start])
      start = end
    }
  }
  document.body.textContent = numbers.join(" ")
}
image.src = "data:image/svg+xml;base64,%(svg)s"
</script>"""

# For each point, the page prints the number of the <title> that's shown there, from 1, or else 0.
POINTER_PAGE = """<body>%(svg)s<script>
const picture = document.querySelector("svg")
const numbers = new Map([...picture.querySelectorAll("title")].map((title, at) => [title.parentNode, at + 1]))
picture.style.position = "fixed"
let corner
document.body.textContent = %(points)s.map(([x, y]) => {
  // Only what's in the window can be pointed at, so this moves the right part of the picture there.
  const [left, top] = [x - x %% 256, y - y %% 256]
  if (corner != `${left} ${top}`) {
    corner = `${left} ${top}`
    Object.assign(picture.style, { left: `${-left}px`, top: `${-top}px` })
  }
  return numbers.get(document.elementFromPoint(x - left, y - top)) ?? 0
}).join(" ")
</script>"""


def load(page):
    """Returns the text of the page's body, after its script has run."""
    browser = next(filter(None, map(shutil.which, ["chromium", "chromium-browser", "google-chrome"])), None)
    assert browser, "this test needs Chromium on the PATH"
    with tempfile.TemporaryDirectory(ignore_cleanup_errors=True) as folder:
        path = Path(folder, "page.html")
        path.write_text(page)

        # Chromium's sandbox doesn't work for root, and the page holds only the program's own picture.
        flags = ["--headless", "--no-sandbox", "--disable-gpu", "--disable-background-networking"]
        command = [browser, *flags, f"--user-data-dir={folder}", "--dump-dom", path.as_uri()]
        outcome = subprocess.run(command, capture_output=True, text=True, timeout=120)
    body = re.search(r"<body>([\d ]+)</body>", outcome.stdout)
    assert body, f"Chromium didn't draw the picture: {outcome.stderr}"
    return body[1]


def tooltips_at(svg, points):
    titles = [None, *re.findall(r"<title>(.*?)</title>", svg)]
    return [titles[int(number)] for number in load(POINTER_PAGE % {"svg": svg, "points": json.dumps(points)}).split()]


class Screen:
    def __init__(self, svg):
        page = PAGE % {"scale": SCALE, "svg": base64.b64encode(svg.encode()).decode()}
        self.width, *runs = map(int, load(page).split())
        self.pixels = b"".join(rgba.to_bytes(4, "little")[:3] * count for count, rgba in zip(runs[::2], runs[1::2]))

    def index(self, x, y):
        """Numbers the pixel at this point of the SVG."""
        return int(y * SCALE) * self.width + int(x * SCALE)

    def color_at(self, x, y):
        at = 3 * self.index(x, y)
        return "#" + self.pixels[at : at + 3].hex()
