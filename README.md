# loopbits

Decides exactly whether a digital control loop stays stable once its controller's coefficients are
rounded. SPEC.md is the brief, and NOTES.md has the rules.
