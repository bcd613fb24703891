# Radio Path Over the Ridge

`radiopath` checks a radio hop over surveyed ground. SPEC.md says what it's for.
