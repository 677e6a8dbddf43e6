# Credits the Kitchen Is Owed

An HTTP service on Postgres that tracks the credits a bistro's suppliers owe it. SPEC.md describes it.
