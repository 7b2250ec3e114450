# Boiler Cladding Patterns

A terminal program that unrolls the jacket of a boiler into flat sheet metal patterns.
