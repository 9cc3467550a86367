# Matching Bags Without Tags

An HTTP service on Postgres that matches untagged luggage to passengers' loss reports.
