# Timeline Behind Light Delay

A TCP server for rehearsing operations with a spacecraft so distant that commands take many minutes
to reach it. SPEC.md describes it.
