# The Cousins' Coats

A village of growing children and too few coats, played over TCP with a plain line-by-line client.
