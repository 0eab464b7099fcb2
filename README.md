# Splicing a drill log

An HTTP service on Postgres that keeps the logs of drill holes. NOTES.md has its rules.
