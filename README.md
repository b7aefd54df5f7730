# bearings

A Stet package that combines bearings on a radio collar into a fix.
