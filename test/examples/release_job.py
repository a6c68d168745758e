"""Checks of README.md's release job, which rebuilds its record on each run."""

import shutil

from support import readme
from support.pages import links_of, read_page
from support.sites import DEMO_IDS, FEED_NAMES

NEW_FEED_FLAG = readme.find(r"run the job once with `([^`]*)`")


def check(program, sites):
    check_release(program, sites)
    check_new_feed(program, sites)
    check_renaming(program, sites)
    for file_name in FEED_NAMES:
        check_loses_nothing(program, sites, file_name)


def build_job(program, version="2.0", file_name="feed.xml"):
    return program.build(readme.RELEASE_JOB.replace("2.0", version), file_name)


def check_release(program, sites):
    job, site = build_job(program), sites.demo_without_record()
    *sealed, current = site.titles()
    site.run(job)
    assert site.titles() == [*sealed, ["Tide tables 2.0", *current]]
    site.check_repeat(job)


def check_new_feed(program, sites):
    job, site = build_job(program), sites.empty()
    site.check_refusal(job, "feed.xml")
    site.run(job, NEW_FEED_FLAG)
    assert sorted(site.files()) == ["public/feed.xml"] and site.titles() == [["Tide tables 2.0"]]


def check_renaming(program, sites):
    jobs = [build_job(program, version, "all.atom") for version in ["2.1", "2.2"]]
    site = sites.demo_without_record()
    site.check_refusal(jobs[0], "all.atom")

    before = site.files()
    sealed, current = site.titles()
    shutil.copy(site.public / "feed.xml", site.public / "all.atom")
    for job in jobs:
        site.run(job)

    assert site.titles() == [["Tide tables 2.2", "Tide tables 2.1", *current], sealed, current]
    renamed, old = (links_of(read_page(site.public / name)) for name in ["all.atom", "feed.xml"])
    assert renamed["prev-archive"] == old["prev-archive"]

    after = site.files()
    del after["public/all.atom"]
    assert after == before, "another file has changed"


def check_loses_nothing(program, sites, file_name):
    """Whatever the feed is called and its site has lost, two releases carry on from it or are refused."""
    jobs = {version: build_job(program, version, file_name) for version in ["2.1", "2.2"]}
    for site, mishap in sites.after_mishaps(file_name):
        expected = set(DEMO_IDS)
        for version, job in jobs.items():
            is_accepted = site.attempt(job).is_accepted
            assert is_accepted == (mishap.sealed == mishap.current == "whole"), f"{file_name} after {mishap}"
            if is_accepted:
                expected.add(f"tag:example.com,2027:news/tides-{version}")
                assert site.ids_reached(file_name) == expected, f"{file_name} lost entries after {mishap}"

        # Saying that the feed is new never replaces a page.
        is_accepted = site.attempt(jobs["2.1"], NEW_FEED_FLAG).is_accepted
        assert is_accepted == (mishap.current == "lost"), f"a new {file_name} after {mishap}"
