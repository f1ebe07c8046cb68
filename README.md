# Telescope exposure request

An observing form for Kestrel, an invented imager. So far it shows the instrument's tables.
