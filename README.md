# Filling the Cloudy Gaps

An imaging task service that gives each satellite pass a strip covering the most valuable unfinished
ground, and puts cloudy cells back on offer.
