# indentation

A Stet package that detects a text's indent unit, strips margins, shifts blocks and converts between
tabs and spaces.
