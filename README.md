# shapesearch

A Stet package that searches lists by the shape that they're known to have.
