# sortkeys
A trained key compressor whose output sorts in the same order as its input.
