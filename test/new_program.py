#!/usr/bin/env python3
"""Follows README.md in a new program outside this project, as a site would, and runs tests/ there.

The demo and the tests import the package where it stands, so they can't show that it works once
it's added. `stet add` proves its guards, which takes about a minute after any change to the source.
"""

import re
import shlex
import shutil
import subprocess
import tempfile
import time
from pathlib import Path
from xml.etree import ElementTree

ATOM = "{http://www.w3.org/2005/Atom}"
PACKAGE = Path.cwd()


def from_readme(pattern, count=1):
    found = re.findall(pattern, (PACKAGE / "README.md").read_text(), re.DOTALL)
    assert len(found) == count, f"README.md should have {count} of {pattern}, and has {found}"
    return found


def run(folder, *command):
    subprocess.run(command, cwd=folder, check=True)


def files_in(folder):
    return {str(path.relative_to(folder)): path.read_bytes() for path in folder.rglob("*") if path.is_file()}


def make_program(program):
    """Makes a program from README.md's command and access, just as they're printed."""
    run(program.parent, "stet", "new", program.name, "tool", "empty")
    command = shlex.split(from_readme(r"`(stet add [^`]*)`")[0])
    run(program, *[PACKAGE if word == "PATH/TO/THIS/FOLDER" else word for word in command])

    limits = "limits src/main.stet\n"
    before, after = (program / "package.stet").read_text().split(limits)
    access = from_readme(r"`(may [^`]*)`")[0]
    (program / "package.stet").write_text(f"{before}{limits}  {access}\n{after}")


def build_example(program, position):
    (program / "src/main.stet").write_text(from_readme(r"```stet\n(.*?)```", 2)[position])
    run(program, "stet", "build", "-o", program / "tmp/example")


def check_example(program, site):
    build_example(program, 0)
    site.mkdir()
    run(site, program / "tmp/example")
    written = files_in(site)
    assert sorted(written) == ["feed-record.json", "public/feed.xml"], sorted(written)

    page = ElementTree.fromstring(written["public/feed.xml"])
    entries = [
        [entry.findtext(ATOM + tag) for tag in ["title", "published", "updated"]]
        for entry in page.findall(ATOM + "entry")
    ]
    assert entries == [["Winter hours", "2027-01-02T09:00:00Z", "2027-01-02T09:00:00Z"]], entries
    assert [link.get("rel") for link in page.findall(ATOM + "link")] == ["self"]

    # Times are kept in whole seconds, so an earlier repeat couldn't show one that moves.
    time.sleep(1)
    run(site, program / "tmp/example")
    assert files_in(site) == written, "a repeat changed the files"


def check_example_with_no_record(program, new_site, old_site):
    build_example(program, 1)
    new_site.mkdir()
    run(new_site, program / "tmp/example")
    assert titles_in(new_site) == [["Tide tables 2.0"]]

    # This site has only the pages that the demo wrote.
    old_site.mkdir()
    run(PACKAGE, "stet", "build", "demo/main.stet", "-o", program / "tmp/demo")
    shutil.copy(PACKAGE / "demo/posts.json", old_site)
    run(old_site, program / "tmp/demo")
    (old_site / "posts.json").unlink()
    (old_site / "feed-record.json").unlink()

    *sealed, current = titles_in(old_site)
    run(old_site, program / "tmp/example")
    assert titles_in(old_site) == [*sealed, ["Tide tables 2.0", *current]]

    written = files_in(old_site)
    time.sleep(1)
    run(old_site, program / "tmp/example")
    assert files_in(old_site) == written, "a repeat changed the files"


def titles_in(site):
    """Returns the entries' titles in each of a site's files, which all have to be pages."""
    pages = [ElementTree.fromstring(xml) for _, xml in sorted(files_in(site).items())]
    return [[entry.findtext(ATOM + "title") for entry in page.findall(ATOM + "entry")] for page in pages]


def check_interface(program):
    """Runs every test of the public interface as the program's own, on the package that it added."""
    shutil.copytree(PACKAGE / "tests", program / "tests")
    for path in (program / "tests").rglob("*.tests"):
        path.write_text(re.sub(r"(?m)^import stablefeed\b", "import feeds/stablefeed", path.read_text()))

    run(program, "stet", "test", "tests")


with tempfile.TemporaryDirectory() as temporary:
    program = Path(temporary) / "program"
    make_program(program)
    check_example(program, Path(temporary) / "site")
    check_example_with_no_record(program, Path(temporary) / "new", Path(temporary) / "old")
    check_interface(program)
