// Error correction for reports from probes buried in ice.

pub module
