#!/usr/bin/env python3
"""Maps sites with hostile text everywhere, and reads each picture with a real XML parser."""
import csv
import io
import os
import subprocess
import xml.etree.ElementTree as xml
from urllib.parse import quote

SVG = "{http://www.w3.org/2000/svg}"

# Nothing here can run a script or load a file.
ALLOWED = {
    "svg": {"width", "height", "viewBox", "font-family"},
    "title": set(),
    "g": {"class"},
    "rect": {"x", "y", "width", "height", "rx", "fill", "stroke", "stroke-dasharray"},
    "polyline": {"points", "fill", "stroke", "stroke-width"},
    "text": {"x", "y", "font-size", "font-weight", "fill", "text-anchor"},
}

CONTENT = {
    "": ["offer"], "s": ["s/a", "s/b", "s/c"], "s/a": ["p/x"], "s/b": ["p/y"], "s/c": ["p/z"],
    "p/x": ["offer"], "p/y": [], "p/z": [], "offer": [], "f": [], "g": [], "lost": [], "gone": [],
}


def picture(text, *options):
    command = [os.environ["PROGRAM"], *options]
    done = subprocess.run(command, input=text.encode(), capture_output=True)
    assert (done.returncode, done.stderr) == (0, b""), done.stderr
    parser = xml.XMLParser(target=xml.TreeBuilder(insert_comments=True, insert_pis=True))
    root = xml.fromstring(done.stdout, parser)
    for element in root.iter():
        assert set(element.attrib) <= ALLOWED[element.tag.removeprefix(SVG)], element
    return root


def markup(root):
    return [(element.tag, element.attrib) for element in root.iter()]


def site(words, host, is_csv):
    """Has `words` in every title and address: on cards, a stack, orphans, a menu and a footer."""
    def url(page):
        steps = [step + quote(words, safe="") for step in page.split("/") if step]
        return f"https://{host}/" + "/".join(steps)

    out = io.StringIO()
    rows = csv.writer(out)
    if is_csv:
        rows.writerow(["page", "link", "title"])
    for page, content in CONTENT.items():
        links = [url(link) for link in ["", "s", *content, "f", "g"]]
        if is_csv:
            rows.writerows([url(page), link, "T" + words] for link in links)
        else:
            title = words.replace("\r", " ").replace("\n", " ")
            out.write(f"{url(page)} T{title}\n  {' '.join(links)}\n")
    return out.getvalue()


def check(words, shown, host="example.com"):
    for is_csv in (False, True):
        root = picture(site(words, host, is_csv))
        assert markup(root) == markup(picture(site("x", "example.com", is_csv))), words
        assert root.find(SVG + "title").text == f"Site map of {host}"
        tooltips = [group.find(SVG + "title").text for group in root.iter(SVG + "g")]
        assert sorted("\n".join(tooltips).split("\n")) == sorted(
            "/" + "/".join(step + shown for step in page.split("/") if step) for page in CONTENT
        ), words
        menus = [text.text for text in root.findall(SVG + "text") if " · " in text.text]
        assert len(menus) == 2 and all(menu.startswith("T") for menu in menus), menus


def designed(name):
    with open("fixes.txt", "w", encoding="utf-8") as file:
        file.write(f"design * {name}\n")
    return picture(site("x", "example.com", is_csv=False), "--corrections", "fixes.txt")


def check_design(name, shown):
    root = designed(name)
    assert markup(root) == markup(designed("x")), name
    assert f"{shown}: {len(CONTENT)} pages" in [text.text for text in root.findall(SVG + "text")]


def check_every_character():
    codes = [code for code in range(0x110000) if not 0xD800 <= code < 0xE000]
    runs = ["".join(map(chr, codes[at:at + 2000])) for at in range(0, len(codes), 2000)]
    root = picture("/\n" + "".join(f"/x{quote(run, safe='')}\n" for run in runs))
    assert [group.get("class") for group in root.iter(SVG + "g")] == ["card"] + ["orphan"] * len(runs)


for words in [
    "<script>alert(1)</script>",
    "</title></text></g></svg>",
    "\" onload=\"alert(1)' onclick='",
    "&amp;&x;&#0;&",
    "]]><!--<![CDATA[<?x",
    "<a href='javascript:alert(1)'>",
]:
    check(words, shown=words.replace("/", "%2F").replace("?", "%3F"))
    check_design(words, shown=words)

check("\0\x01\x0b\x1b\r\n\ufffe\uffff", shown="%00%01%0B%1B%0D%0A%EF%BF%BE%EF%BF%BF")
check("a\u202eb", shown="a%E2%80%AEb")
check_design("\0\x1b\uffff\u202eb", shown="\ufffd" * 3 + "b")
for host in ["<script>alert(1)", "\"'&x;", "]]><!--"]:
    check("x", shown="x", host=host)
check_every_character()
