# rotors
A Stet package that routes tokens through a network by having each node use its exits in turn.
