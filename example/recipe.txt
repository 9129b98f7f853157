# The checksums of Benchmark Monthly: two hex digits beside each line, and four under each page.
line sum modulus 251 multiplier 3 ignore " "
page crc bits 16 polynomial 0x1021 ignore " "
