{"header":{"id":"urn:news","title":"News","author":"Ann","folder":"https://example.com/news/","file_name":"feed.xml"},"updated":1800,"history":[{"id":"urn:post:1","at":60,"content":{"title":"Post","published":60,"authors":[],"categories":[]}},{"id":"urn:post:2","at":120,"content":{"title":"Post","published":120,"authors":[],"categories":[]}},{"id":"urn:post:3","at":180,"content":{"title":"Post","published":180,"link":"https://example.com/3?a&b","summary":"Zürich","body":{"kind":"html","text":"<p>\"Hi\"</p>"},"authors":["Bo"],"categories":["a","b"]}},{"id":"urn:post:4","at":240,"content":{"title":"Post","published":240,"authors":[],"categories":[]}},{"id":"urn:post:2","at":1200},{"id":"urn:post:5","at":1200,"content":{"title":"Post","published":300,"authors":[],"categories":[]}},{"id":"urn:post:1","at":1800,"content":{"title":"Corrected","published":60,"authors":[],"categories":[]}},{"id":"urn:post:6","at":1800,"content":{"title":"Post","published":360,"authors":[],"categories":[]}}],"pages":[{"name":"atom-archive-1-a9ca88e70407bd2e","end":2,"xml":"<?xml version=\"1.0\" encoding=\"utf-8\"?>\n<feed xmlns=\"http://www.w3.org/2005/Atom\" xmlns:at=\"http://purl.org/atompub/tombstones/1.0\">\n  <id>urn:news</id>\n  <title>Q&amp;A</title>\n  <subtitle>Old</subtitle>\n  <updated>1970-01-01T00:02:00Z</updated>\n  <author><name>Ann</name></author>\n  <link rel=\"alternate\" href=\"https://example.org/\"/>\n  <fh:archive xmlns:fh=\"http://purl.org/syndication/history/1.0\"/>\n  <link rel=\"self\" href=\"atom-archive-1-a9ca88e70407bd2e\"/>\n  <link rel=\"current\" href=\"atom\"/>\n  <entry>\n    <id>urn:post:2</id>\n    <title>Post</title>\n    <published>1970-01-01T00:02:00Z</published>\n    <updated>1970-01-01T00:02:00Z</updated>\n    <content type=\"text\"/>\n  </entry>\n  <entry>\n    <id>urn:post:1</id>\n    <title>Post</title>\n    <published>1970-01-01T00:01:00Z</published>\n    <updated>1970-01-01T00:01:00Z</updated>\n    <content type=\"text\"/>\n  </entry>\n</feed>\n"},{"name":"feed-archive-2-6af80fa6f965dcda.xml","end":4,"xml":"<?xml version=\"1.0\" encoding=\"utf-8\"?>\n<feed xmlns=\"http://www.w3.org/2005/Atom\" xmlns:at=\"http://purl.org/atompub/tombstones/1.0\">\n  <id>urn:news</id>\n  <title>News</title>\n  <updated>1970-01-01T00:04:00Z</updated>\n  <author><name>Ann</name></author>\n  <fh:archive xmlns:fh=\"http://purl.org/syndication/history/1.0\"/>\n  <link rel=\"self\" href=\"feed-archive-2-6af80fa6f965dcda.xml\"/>\n  <link rel=\"current\" href=\"feed.xml\"/>\n  <link rel=\"prev-archive\" href=\"atom-archive-1-a9ca88e70407bd2e\"/>\n  <entry>\n    <id>urn:post:4</id>\n    <title>Post</title>\n    <published>1970-01-01T00:04:00Z</published>\n    <updated>1970-01-01T00:04:00Z</updated>\n    <content type=\"text\"/>\n  </entry>\n  <entry>\n    <id>urn:post:3</id>\n    <title>Post</title>\n    <published>1970-01-01T00:03:00Z</published>\n    <updated>1970-01-01T00:03:00Z</updated>\n    <link rel=\"alternate\" href=\"https://example.com/3?a&amp;b\"/>\n    <author><name>Bo</name></author>\n    <category term=\"a\"/>\n    <category term=\"b\"/>\n    <summary>Zürich</summary>\n    <content type=\"html\" xml:base=\"https://example.com/3?a&amp;b\">&lt;p&gt;\"Hi\"&lt;/p&gt;</content>\n  </entry>\n</feed>\n"},{"name":"feed-archive-3-ecf75178d3a9ae74.xml","end":6,"xml":"<?xml version=\"1.0\" encoding=\"utf-8\"?>\n<feed xmlns=\"http://www.w3.org/2005/Atom\" xmlns:at=\"http://purl.org/atompub/tombstones/1.0\">\n  <id>urn:news</id>\n  <title>News</title>\n  <updated>1970-01-01T00:20:00Z</updated>\n  <author><name>Ann</name></author>\n  <fh:archive xmlns:fh=\"http://purl.org/syndication/history/1.0\"/>\n  <link rel=\"self\" href=\"feed-archive-3-ecf75178d3a9ae74.xml\"/>\n  <link rel=\"current\" href=\"feed.xml\"/>\n  <link rel=\"prev-archive\" href=\"feed-archive-2-6af80fa6f965dcda.xml\"/>\n  <at:deleted-entry ref=\"urn:post:2\" when=\"1970-01-01T00:20:00Z\"/>\n  <entry>\n    <id>urn:post:5</id>\n    <title>Post</title>\n    <published>1970-01-01T00:05:00Z</published>\n    <updated>1970-01-01T00:20:00Z</updated>\n    <content type=\"text\"/>\n  </entry>\n</feed>\n"}]}