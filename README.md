# Maintenance Window Clashes

An HTTP service on Postgres that finds maintenance windows which are harmless alone, but cause an
outage together.
