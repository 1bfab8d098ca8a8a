# Pantry surplus claim server

A TCP server that announces a food bank's surplus pallets to pantries, and grants claims on their cases.
