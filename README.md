# glacier
Error correction for reports from probes buried in ice. SPEC.md says what it is to do.
