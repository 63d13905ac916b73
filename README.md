# gridareas

A Stet package that parses a layout drawn as rows of names into rectangular areas and named grid lines.
