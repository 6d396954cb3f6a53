# forwardrefs
A write-once map whose keys can be used before they're defined. SPEC.md describes it.
