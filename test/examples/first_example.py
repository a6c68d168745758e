"""Checks of README.md's first example, which keeps a record."""

from support import readme
from support.pages import ATOM, read_page
from support.readme import FIRST_EXAMPLE
from support.sites import DEMO_IDS, FEED_NAMES, RECORD


def check(program, sites):
    check_as_shown(program)
    check_first_run(program, sites)
    check_lost_record(program, sites)
    for file_name in FEED_NAMES:
        check_loses_nothing(program, sites, file_name)


def check_as_shown(program):
    command, *written = readme.find(r"Now `([^`]*)` writes (\S+), which you serve, and (\S+), which you keep")
    program.main.write_text(FIRST_EXAMPLE)
    program.run("sh", "-ec", command)
    assert written == ["public/feed.xml", RECORD], written
    assert all((program.folder / name).exists() for name in written), f"`{command}` didn't write {written}"


def check_first_run(program, sites):
    example, site = program.build(FIRST_EXAMPLE), sites.empty()
    site.run(example)
    assert sorted(site.files()) == [RECORD, "public/feed.xml"], sorted(site.files())

    page = read_page(site.public / "feed.xml")
    entries = [
        [entry.findtext(ATOM + tag) for tag in ["title", "published", "updated"]]
        for entry in page.findall(ATOM + "entry")
    ]
    assert entries == [["Winter hours", "2027-01-02T09:00:00Z", "2027-01-02T09:00:00Z"]], entries
    assert [link.get("rel") for link in page.findall(ATOM + "link")] == ["self"]
    site.check_repeat(example)


def check_lost_record(program, sites):
    sites.demo_without_record().check_refusal(program.build(FIRST_EXAMPLE), "record can be rebuilt")


def check_loses_nothing(program, sites, file_name):
    """Whatever the feed is called and its site has lost, no new feed replaces a current page."""
    example = program.build(FIRST_EXAMPLE, file_name)
    for site, mishap in sites.after_mishaps(file_name):
        is_accepted = site.attempt(example).is_accepted
        is_new = mishap.record == mishap.current == "lost"
        if is_accepted and not is_new:
            assert site.ids_reached(file_name) == DEMO_IDS, f"{file_name} lost entries after {mishap}"

        assert is_accepted == (mishap.record == "whole" or is_new), f"{file_name} after {mishap}"
