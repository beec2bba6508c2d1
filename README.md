# stall
A kernel accounting package that measures the time lost waiting for the processor, memory and storage.
