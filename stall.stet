// Measures the time that a kernel's tasks lose waiting for the processor, memory and storage, and
// freezes background work when too much is being lost.

pub module
