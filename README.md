# batcher

A worker that gathers the pieces of pipe inspections from an upload inbox, and commits or discards each inspection in the city's records service. SERVICES.md describes both.
