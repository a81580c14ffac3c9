# Who Pays for Dredging Delays

An HTTP service on Postgres that settles who pays for a dredger's delays. SPEC.md describes it.
