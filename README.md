# Credit Flow Path Auditor

An HTTP service that replays logs of credit events along virtual channel paths, and flags credit
leaks and cyclic waits. It keeps its data in Postgres 14 or later.
