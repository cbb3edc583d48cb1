# blockcore
An emulator for an invented processor whose block instructions can stop partway and continue. SPEC.md describes it.
