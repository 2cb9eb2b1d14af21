# registry
A registry of lazily started services that threads share. SPEC.md says what it will do.
