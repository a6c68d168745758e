#!/usr/bin/env python3
"""Follows README.md in a new program outside this project, as a site would, and runs tests/ there.

The demo and the tests import the package where it stands, so they can't show that it works once
it's added. `stet add` proves its guards, which takes about a minute after any change to the source.
"""

import itertools
import re
import shlex
import shutil
import subprocess
import tempfile
import time
from pathlib import Path
from xml.etree import ElementTree

from support.pages import ATOM, links_of, read_feed, read_page

PACKAGE = Path.cwd()
DEMO_IDS = {f"tag:example.com,2027:news/{number}" for number in range(1, 6)}


def from_readme(pattern, count=1):
    found = re.findall(pattern, (PACKAGE / "README.md").read_text(), re.DOTALL)
    assert len(found) == count, f"README.md should have {count} of {pattern}, and has {found}"
    return found


def run(folder, *command):
    subprocess.run(command, cwd=folder, check=True)


def files_in(folder):
    return {str(path.relative_to(folder)): path.read_bytes() for path in folder.rglob("*") if path.is_file()}


def make_program(program):
    """Makes a program from README.md's command and access, just as they're printed."""
    run(program.parent, "stet", "new", program.name, "tool", "empty")
    command = shlex.split(from_readme(r"`(stet add [^`]*)`")[0])
    run(program, *[PACKAGE if word == "PATH/TO/THIS/FOLDER" else word for word in command])

    limits = "limits src/main.stet\n"
    before, after = (program / "package.stet").read_text().split(limits)
    access = from_readme(r"`(may [^`]*)`")[0]
    (program / "package.stet").write_text(f"{before}{limits}  {access}\n{after}")


def build_example(program, position, file_name="feed.xml", version="2.0"):
    """Builds an example in which only the feed's URL, and the version that's released, are changed."""
    source = from_readme(r"```stet\n(.*?)```", 2)[position]
    source = source.replace("https://example.com/feed.xml", f"https://example.com/{file_name}")
    (program / "src/main.stet").write_text(source.replace("2.0", version))
    built = program / f"tmp/example-{position}-{file_name}-{version}"
    run(program, "stet", "build", "-o", built)
    return built


def make_demo_site(site):
    """Leaves a record, a sealed page with posts 2 and 1, and feed.xml with 5, 4 and 3."""
    site.mkdir()
    run(PACKAGE, "stet", "build", "demo/main.stet", "-o", site.parent / "demo")
    shutil.copy(PACKAGE / "demo/posts.json", site)
    run(site, site.parent / "demo")
    (site / "posts.json").unlink()


def refusal(site, *command):
    """Runs a command, and returns what it said if it failed, in which case it has to write nothing."""
    before = sorted(site.rglob("*")), files_in(site)
    ended = subprocess.run(command, cwd=site, capture_output=True, text=True)
    if ended.returncode == 0:
        return None

    assert ended.returncode == 1, ended
    assert (sorted(site.rglob("*")), files_in(site)) == before, f"a refusal changed the files in {site}"
    return ended.stderr


def check_refusal(site, command, reason):
    said = refusal(site, command)
    assert said and reason in said, f"{command.name} should fail with {reason}, and said {said}"


def check_example(program, site):
    example = build_example(program, 0)
    site.mkdir()
    run(site, example)
    written = files_in(site)
    assert sorted(written) == ["feed-record.json", "public/feed.xml"], sorted(written)

    page = ElementTree.fromstring(written["public/feed.xml"])
    entries = [
        [entry.findtext(ATOM + tag) for tag in ["title", "published", "updated"]]
        for entry in page.findall(ATOM + "entry")
    ]
    assert entries == [["Winter hours", "2027-01-02T09:00:00Z", "2027-01-02T09:00:00Z"]], entries
    assert [link.get("rel") for link in page.findall(ATOM + "link")] == ["self"]

    # Times are kept in whole seconds, so an earlier repeat couldn't show one that moves.
    time.sleep(1)
    run(site, example)
    assert files_in(site) == written, "a repeat changed the files"


def check_example_with_lost_record(program, site):
    make_demo_site(site)
    (site / "feed-record.json").unlink()
    check_refusal(site, build_example(program, 0), "record can be rebuilt")


def check_release_job(program, site):
    job = build_example(program, 1)
    make_demo_site(site)
    (site / "feed-record.json").unlink()

    *sealed, current = titles_in(site)
    run(site, job)
    assert titles_in(site) == [*sealed, ["Tide tables 2.0", *current]]

    written = files_in(site)
    time.sleep(1)
    run(site, job)
    assert files_in(site) == written, "a repeat changed the files"


def check_renaming(program, site):
    jobs = [build_example(program, 1, "all.atom", version) for version in ["2.1", "2.2"]]
    make_demo_site(site)
    (site / "feed-record.json").unlink()
    check_refusal(site, jobs[0], "all.atom")

    before = files_in(site)
    sealed, current = titles_in(site)
    shutil.copy(site / "public/feed.xml", site / "public/all.atom")
    for job in jobs:
        run(site, job)

    after = files_in(site)
    assert titles_in(site) == [["Tide tables 2.2", "Tide tables 2.1", *current], sealed, current]
    renamed, old = (links_of(read_page(site / "public" / name)) for name in ["all.atom", "feed.xml"])
    assert renamed["prev-archive"] == old["prev-archive"]
    del after["public/all.atom"]
    assert after == before, "another file has changed"


def check_new_feed(program, site):
    job = build_example(program, 1)
    site.mkdir()
    check_refusal(site, job, "feed.xml")
    run(site, job, new_feed_flag())
    assert sorted(files_in(site)) == ["public/feed.xml"] and titles_in(site) == [["Tide tables 2.0"]]


def sites_after_mishaps(folder, file_name):
    """Yields the demo's site with its current page under this name, and each file whole, cut or lost."""
    make_demo_site(folder)
    files = files_in(folder)
    [sealed] = [name for name in files if "-archive-" in name]
    current = f"public/{file_name}"
    files[current] = files["public/feed.xml"]

    for fates in itertools.product(["whole", "cut", "empty", "lost"], repeat=3):
        fate_of = dict(zip(["feed-record.json", sealed, current], fates))
        site = folder / "-".join(fates)
        (site / "public").mkdir(parents=True)
        for name, text in files.items():
            fate = fate_of.get(name, "whole")
            if fate != "lost":
                (site / name).write_bytes({"whole": text, "cut": text[:100], "empty": b""}[fate])

        yield site, *fates


def check_example_loses_nothing(program, folder, file_name):
    """Whatever the feed is called and its site has lost, no new feed replaces a current page."""
    example = build_example(program, 0, file_name)
    for site, record, _, current in sites_after_mishaps(folder, file_name):
        is_accepted = refusal(site, example) is None
        is_new = record == current == "lost"
        if is_accepted and not is_new:
            assert set(read_feed(site / "public", file_name)) == DEMO_IDS, f"{example.name} lost entries in {site.name}"

        assert is_accepted == (record == "whole" or is_new), f"{example.name} in {site.name}"


def check_release_job_loses_nothing(program, folder, file_name):
    """Whatever the feed is called and its site has lost, two releases carry on from it or are refused."""
    jobs = {version: build_example(program, 1, file_name, version) for version in ["2.1", "2.2"]}
    for site, _, sealed, current in sites_after_mishaps(folder, file_name):
        expected = set(DEMO_IDS)
        for version, job in jobs.items():
            is_accepted = refusal(site, job) is None
            assert is_accepted == (sealed == current == "whole"), f"{job.name} in {site.name}"
            if is_accepted:
                expected.add(f"tag:example.com,2027:news/tides-{version}")
                assert set(read_feed(site / "public", file_name)) == expected, f"{job.name} lost entries in {site.name}"

        # Saying that the feed is new never replaces a page.
        is_accepted = refusal(site, jobs["2.1"], new_feed_flag()) is None
        assert is_accepted == (current == "lost"), f"a new feed in {site.name}"


def new_feed_flag():
    return from_readme(r"run the job once with `([^`]*)`")[0]


def titles_in(site):
    """Returns the entries' titles in each of a site's files, which all have to be pages."""
    pages = [ElementTree.fromstring(xml) for _, xml in sorted(files_in(site).items())]
    return [[entry.findtext(ATOM + "title") for entry in page.findall(ATOM + "entry")] for page in pages]


def check_first_run_of_new_record():
    """README.md's two runs have no example, so the tests have to pass the feed that it prints."""
    feed = from_readme(r"Pass your feed as `([^`]*)`")[0]
    assert f"publish({feed}, stand_ins, none," in (PACKAGE / "tests/restarting.tests").read_text()


def check_interface(program):
    """Runs every test of the public interface as the program's own, on the package that it added."""
    shutil.copytree(PACKAGE / "tests", program / "tests")
    for path in (program / "tests").rglob("*.tests"):
        path.write_text(re.sub(r"(?m)^import stablefeed\b", "import feeds/stablefeed", path.read_text()))

    run(program, "stet", "test", "tests")


with tempfile.TemporaryDirectory() as temporary:
    program = Path(temporary) / "program"
    make_program(program)
    check_example(program, Path(temporary) / "site")
    check_release_job(program, Path(temporary) / "released")
    for name in ["all.atom", "feed.xml", "atom"]:
        check_example_loses_nothing(program, Path(temporary) / f"examples-{name}", name)
        check_release_job_loses_nothing(program, Path(temporary) / f"releases-{name}", name)

    check_example_with_lost_record(program, Path(temporary) / "lost")
    check_renaming(program, Path(temporary) / "renamed")
    check_new_feed(program, Path(temporary) / "new")
    check_first_run_of_new_record()
    check_interface(program)
