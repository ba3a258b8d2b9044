# Catalog Search Sets

A TCP server for searching a library's catalog. SPEC.md says what it's for.
