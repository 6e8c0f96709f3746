# Bridge fatigue history

A strain history server that counts load cycles. SPEC.md says what it's for.
