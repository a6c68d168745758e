{"header":{"id":"urn:news","title":"News","author":"Ann","folder":"https://example.com/","file_name":"feed.xml"},"updated":1799193600,"history":[{"id":"urn:post:1","at":1798761600,"content":{"title":"Story 1\n","published":1798761600,"authors":[" Bo","Ann\n","Bo"],"categories":[" fuel"," tides","tides"]}},{"id":"urn:post:2","at":1798848000,"content":{"title":"Story 2","published":1798848000,"authors":[" ","Bo"],"categories":["\t\n","fuel"]}},{"id":"urn:post:3","at":1798934400,"content":{"title":"\tStory 3 ","published":1798934400,"authors":[],"categories":[" tides","fuel"]}},{"id":"urn:post:4","at":1799020800,"content":{"title":" \n","published":1799020800,"authors":["\n"],"categories":[" "]}},{"id":"urn:post:5","at":1799107200,"content":{"title":"Story 5","published":1799107200,"authors":[],"categories":[]}}],"pages":[{"name":"feed-archive-1-f932106d0f0b4e57.xml","end":2,"xml":"<?xml version=\"1.0\" encoding=\"utf-8\"?>\n<feed xmlns=\"http://www.w3.org/2005/Atom\" xmlns:at=\"http://purl.org/atompub/tombstones/1.0\">\n  <id>urn:news</id>\n  <title>News</title>\n  <updated>2027-01-02T00:00:00Z</updated>\n  <author><name>Ann</name></author>\n  <fh:archive xmlns:fh=\"http://purl.org/syndication/history/1.0\"/>\n  <link rel=\"self\" href=\"feed-archive-1-f932106d0f0b4e57.xml\"/>\n  <link rel=\"current\" href=\"feed.xml\"/>\n  <entry>\n    <id>urn:post:2</id>\n    <title>Story 2</title>\n    <published>2027-01-02T00:00:00Z</published>\n    <updated>2027-01-02T00:00:00Z</updated>\n    <author><name> </name></author>\n    <author><name>Bo</name></author>\n    <category term=\"&#9;&#10;\"/>\n    <category term=\"fuel\"/>\n    <content type=\"text\"/>\n  </entry>\n  <entry>\n    <id>urn:post:1</id>\n    <title>Story 1\n</title>\n    <published>2027-01-01T00:00:00Z</published>\n    <updated>2027-01-01T00:00:00Z</updated>\n    <author><name> Bo</name></author>\n    <author><name>Ann\n</name></author>\n    <author><name>Bo</name></author>\n    <category term=\" fuel\"/>\n    <category term=\" tides\"/>\n    <category term=\"tides\"/>\n    <content type=\"text\"/>\n  </entry>\n</feed>\n"}]}