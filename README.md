# translit

A Stet package that converts between alphabets by your table, and back again.
