"""Reads a feed's pages with Python's XML parser."""

from datetime import datetime
from xml.etree import ElementTree

ATOM = "{http://www.w3.org/2005/Atom}"
REMOVAL = "{http://purl.org/atompub/tombstones/1.0}deleted-entry"
ARCHIVE = "{http://purl.org/syndication/history/1.0}archive"


def read_page(path):
    return ElementTree.parse(path).getroot()


def links_of(page):
    """Returns the file name that each link ends in, by its relation."""
    return {link.get("rel"): link.get("href").split("/")[-1] for link in page.findall(ATOM + "link")}


def read_feed(folder, current="feed.xml"):
    """Returns each id's latest time and content, by following the links. A notice's content is None."""
    latest, name = {}, current
    while name:
        page = read_page(folder / name)
        links = links_of(page)
        assert page.tag == ATOM + "feed" and links["self"] == name
        assert all(len(page.findall(ATOM + tag)) == 1 for tag in ["id", "title", "updated", "author"])
        assert (page.find(ARCHIVE) is not None) == (name != current) == ("current" in links)

        items = [(notice.get("ref"), notice.get("when"), None) for notice in page.findall(REMOVAL)]
        for entry in page.findall(ATOM + "entry"):
            tags = [category.get("term") for category in entry.findall(ATOM + "category")]
            content = (entry.findtext(ATOM + "title"), entry.findtext(ATOM + "content"), tags)
            items.append((entry.findtext(ATOM + "id"), entry.findtext(ATOM + "updated"), content))

        for key, text, content in items:
            updated = datetime.strptime(text, "%Y-%m-%dT%H:%M:%SZ")
            assert text <= page.findtext(ATOM + "updated")
            if key in latest:
                assert updated < latest[key][0], "an older page has an older version"
            else:
                latest[key] = (updated, content)

        name = links.get("prev-archive")

    return latest
