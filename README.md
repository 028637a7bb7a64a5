# Market stall lottery
A TCP server that draws an order of market vendors, which anyone can check afterward.
