<?xml version="1.0" encoding="utf-8"?>
<feed xmlns="http://www.w3.org/2005/Atom" xmlns:at="http://purl.org/atompub/tombstones/1.0">
  <id>urn:news</id>
  <title>News</title>
  <updated>2027-01-06T00:00:00Z</updated>
  <author><name>Ann</name></author>
  <link rel="self" href="https://example.com/feed.xml"/>
  <link rel="prev-archive" href="https://example.com/feed-archive-1-f932106d0f0b4e57.xml"/>
  <entry>
    <id>urn:post:5</id>
    <title>Story 5</title>
    <published>2027-01-05T00:00:00Z</published>
    <updated>2027-01-05T00:00:00Z</updated>
    <content type="text"/>
  </entry>
  <entry>
    <id>urn:post:4</id>
    <title> 
</title>
    <published>2027-01-04T00:00:00Z</published>
    <updated>2027-01-04T00:00:00Z</updated>
    <author><name>
</name></author>
    <category term=" "/>
    <content type="text"/>
  </entry>
  <entry>
    <id>urn:post:3</id>
    <title>	Story 3 </title>
    <published>2027-01-03T00:00:00Z</published>
    <updated>2027-01-03T00:00:00Z</updated>
    <category term=" tides"/>
    <category term="fuel"/>
    <content type="text"/>
  </entry>
</feed>
