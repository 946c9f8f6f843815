# mailroom
Delivers scanned mail through nested groups and absence forwarding into mail folders.
