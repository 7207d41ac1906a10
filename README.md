# Minutes Amendment Register

An HTTP service that keeps the minutes of one council or board. SPEC.md says what it's for.
