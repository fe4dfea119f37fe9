import codec

// This is what other programs write for 300 pixels to the inch.
expect codec.hex(chunk()) == "000000097048597300002e2300002e230178a53f76"
