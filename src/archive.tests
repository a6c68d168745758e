expect with_suffix("feed.xml", "-1") == "feed-1.xml"
expect with_suffix("news.en.atom", "-1") == "news.en-1.atom"
expect with_suffix("feed", "-1") == "feed-1"

test number_in {
  "feed-archive-12-0123456789abcdef.xml" => 12
  "feed-archive-1-0123456789abcdef"      => 1
  "a-archive-7-0123456789abcdef-archive-2-0123456789abcdef.b-archive-9-0123456789abcdef" => 2
  "feed.xml"                             => none
  "feed-archive-0-0123456789abcdef.xml"  => none
  "feed-archive-01-0123456789abcdef.xml" => none
  "feed-archive-99999999999999999999-0123456789abcdef.xml" => none
  "feed-archive-1-0123456789ABCDEF.xml"  => none
  "feed-archive-1-0123456789abcd.xml"    => none
}
