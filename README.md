# Scaffold bay configurator

A library, with a small command, that fits stock scaffold sizes to a straight building front, places
wall ties clear of the openings and lists the parts. examples/house.json is a sample job.
