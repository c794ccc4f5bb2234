#!/usr/bin/env python3
"""Maps large generated sites whose real structure is known, and checks the maps against it."""
import os
import random
import re
import subprocess
import xml.etree.ElementTree as xml

SVG = "{http://www.w3.org/2000/svg}"


def run(links, *options):
    text = "".join(f"{page}\n  {' '.join(targets)}\n" for page, targets in links.items())
    command = [os.environ["PROGRAM"], *options]
    return subprocess.run(command, input=text, text=True, capture_output=True, check=True).stdout


def check_picture(links):
    """The picture is well-formed XML, has each page once, and each stack shows its true count."""
    drawn = []
    for group in xml.fromstring(run(links)).iter(SVG + "g"):
        pages = group.find(SVG + "title").text.split("\n")
        drawn += pages
        if group.get("class") == "stack":
            assert f"×{len(pages):,}" in [text.text for text in group.iter(SVG + "text")]
        else:
            assert len(pages) == 1
    assert sorted(drawn) == sorted(links)


def read_outline(links, *options):
    """Returns each page's parent, and the pages that hang from a footer link."""
    parents, by_footer, above = {}, set(), {}
    for line in run(links, "--format", "text", *options).split("\n\n")[1].splitlines():
        indent, page, notes = re.fullmatch(r"( *)(?:\| )?(\S+)(.*)", line).groups()
        if "[stack of" in notes:
            continue
        named = re.search(r"\[under (\S+)\]", notes)
        parents[page] = named[1] if named else above.get(len(indent) - 2)
        above[len(indent)] = page
        if "[footer only]" in notes:
            by_footer.add(page)
    return parents, by_footer


def check_shop(category_count):
    chance = random.Random(1)
    sections = [f"/section{n}" for n in range(8)]
    footer = ["/privacy", "/terms", "/delivery"]
    categories = [f"{sections[n % 8]}/category{n}" for n in range(category_count)]
    products = [f"/products/item{n}" for n in range(50 * category_count)]

    parents = {"/": None, "/privacy": "/", "/terms": "/", "/delivery": sections[5]}
    parents.update((section, "/") for section in sections)
    parents.update((category, sections[n % 8]) for n, category in enumerate(categories))
    parents.update((product, categories[n // 50]) for n, product in enumerate(products))

    content = {page: [] for page in [*parents, "/forgotten"]}
    for page, parent in parents.items():
        if parent not in (None, "/"):
            content[parent].append(page)
    for product in products:
        content[product] = [parents[product], *chance.sample(products, 4)]
    content["/"] = chance.sample(products, 6)

    pages = chance.sample(list(content), len(content))
    links = {page: ["/", *sections, *content[page], *footer] for page in pages}
    assert read_outline(links) == (parents, {"/privacy", "/terms"})
    check_picture(links)


def check_related(category_count):
    """Each category's products all link to each other, and it has three more orders."""
    chance = random.Random(2)
    categories = [f"/c/c{n}" for n in range(category_count)]
    content = {"/": [], "/shop": categories, "/about": [], "/terms": []}
    parents = {"/": None, "/shop": "/", "/about": "/", "/terms": "/"}
    for n, category in enumerate(categories):
        products = [f"/p/c{n}n{at}" for at in range(20)]
        orders = [f"{category}?sort={name}" for name in ["name", "price", "age"]]
        content[category] = orders + products
        content.update((order, chance.sample(products, 20)) for order in orders)
        content.update((product, products) for product in products)
        content["/"] += [chance.choice(products), orders[0]]
        parents[category] = "/shop"
        parents.update((page, category) for page in orders + products)

    links = {page: ["/", "/shop", "/about", *text, "/terms"] for page, text in content.items()}
    assert read_outline(links) == (parents, {"/terms"})


def corrections(lines):
    with open("fixes.txt", "w") as file:
        file.writelines(line + "\n" for line in lines)
    return "--corrections", "fixes.txt"


def expect_refusal(links, lines, message):
    try:
        run(links, *corrections(lines))
        raise AssertionError("the corrections were accepted")
    except subprocess.CalledProcessError as refusal:
        assert (refusal.returncode, refusal.stdout) == (1, "")
        assert message in refusal.stderr


def check_corrections(product_count):
    """Each product has a skip, a move and a design, so no line may cost as much as the whole site."""
    products = [f"/p/n{n}" for n in range(product_count)]
    links = {"/": ["/sale", "/shop"], "/sale": products, "/shop": ["/all"]}
    links["/all"] = ["/shop", *products]
    links.update((product, [f"/ads{product}"]) for product in products)
    links.update((f"/ads{product}", []) for product in products)
    forms = ["skip /ads{}", "move {} under /a*", "design {} Product"]
    lines = [form.format(product) for product in products for form in forms]

    parents = {"/": None, "/sale": "/", "/shop": "/", "/all": "/shop"}
    parents.update((product, "/all") for product in products)
    assert read_outline(links, *corrections(lines)) == (parents, set())
    picture = xml.fromstring(run(links, *corrections(lines)))
    texts, count = [text.text for text in picture.iter(SVG + "text")], f"{product_count:,}"
    assert texts[1].endswith(f"{count} in 1 stack + 0 orphans + {count} skipped")
    assert texts[2] == "5 designs = 1 named + 4 unnamed"

    lines.insert(product_count, "move /shop under /all")
    expect_refusal(links, lines, f"line {product_count + 1}: it would cut /shop off")


def check_leaves(product_count):
    """Each product is a leaf by a line of its own, and so is the long sale that would take it."""
    products = [f"/p/n{n}" for n in range(product_count)]
    sale = ["/sale", *(f"/sale?page={n}" for n in range(2, product_count // 10 + 1))]
    links = {"/": ["/sale", "/shop"], "/shop": ["/all"], "/all": ["/shop", *products, "/more"]}
    for n, page in enumerate(sale):
        links[page] = products[10 * n:10 * n + 10] + sale[n + 1:n + 2]
    links.update((page, []) for page in [*products, "/more"])
    lines = [f"leaf {page}" for page in [*products, "/sale*"]]

    parents = {"/": None, "/sale": "/", "/shop": "/", "/all": "/shop", "/more": "/all"}
    parents.update(zip(sale[1:], sale))
    parents.update((product, "/all") for product in products)
    assert read_outline(links)[0][products[0]] == "/sale"
    assert read_outline(links, *corrections(lines)) == (parents, set())

    lines.insert(product_count // 2, "leaf /all")
    expect_refusal(links, lines, f"line {product_count // 2 + 1}: it would cut /more off")


def check_chain(length):
    links = {f"/p{n}": [f"/p{n + 1}", f"/p{max(n - 1, 0)}"] for n in range(length)}
    parents = {f"/p{n}": f"/p{n - 1}" if n else None for n in range(length)}
    assert read_outline(links) == (parents, set())
    check_picture(links)


def check_repeats(times):
    """A menu that's written over and over takes a second or two, with its links to the page."""
    menu = ["/", "/a", "/b", "/c"]
    text = "".join(f"{page}\n  {' '.join(menu * times)}\n" for page in menu)
    command = [os.environ["PROGRAM"], "--format", "text"]
    done = subprocess.run(
        command, input=text, text=True, capture_output=True, check=True, timeout=30
    )
    assert done.stdout.endswith("Main menu, on 4 pages: / /a /b /c\n")


def check_layout(text, page_count):
    """A list of this size takes a second or two, or minutes if its pages are read over and over."""
    command = [os.environ["PROGRAM"], "--format", "text"]
    done = subprocess.run(
        command, input=text, text=True, capture_output=True, check=True, timeout=40
    )
    assert done.stdout.startswith(f"{page_count + 1:,} pages = 1 card + {page_count:,} in 1 stack")


def check_layouts(page_count):
    """One page links to all the others, in each way that a list can say so."""
    for start, entry, end in [
        ("/\n", "  /p{n}\n", "/p{n}\n"),
        ("", "/\n  /p{n}\n/p{n}\n", ""),
        ("page,link\n", "/,/p{n}\n", "/p{n},\n"),
        ("page,link\n", "/,/p{n}\n/p{n},\n", ""),
        ("page,link\n", "/?utm_id={n},/p{n}\n", "/p{n},\n"),
    ]:
        lines = [part.format(n=n) for part in (entry, end) for n in range(page_count)]
        check_layout(start + "".join(lines), page_count)


check_shop(category_count=1000)
check_related(category_count=1000)
check_corrections(product_count=50_000)
check_leaves(product_count=50_000)
check_chain(length=50_000)
check_repeats(times=300_000)
check_layouts(page_count=150_000)
