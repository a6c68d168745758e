expect with_suffix("feed.xml", "-1") == "feed-1.xml"
expect with_suffix("news.en.atom", "-1") == "news.en-1.atom"
expect with_suffix("feed", "-1") == "feed-1"
