expect not variants_of("MOSS").has("MOS")
expect not variants_of("BUS").has("BU")
