# backazimuth

Finds where an earthquake's P wave came from, in one borehole station's record.
